import time
import ./plan { Plan }
import ./site { Site }

// A plan, with what a member needs to know whose and when it is. Each form of reply shows one.
pub data Agenda { site: Site, list_name: Text, date: time.Date, plan: Plan }
