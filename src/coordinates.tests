expect hours_text(23.99999) == "00h 00m 00s"
expect declination_text(-0.5) == "00° 30′ S"
expect declination_text(44.9999) == "45° 00′ N"
expect elevation_text(-430.04) == "430 m below sea level"
expect elevation_text(-0.04) == "0 m"
