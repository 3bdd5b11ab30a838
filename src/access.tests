import tasks
import ./catalog { CatalogObject }

// A copy of this takes over 2 MB.
fn longest_list() -> ObjectList {
  object = CatalogObject { name: "x".repeat(200), ra_hours: 0.0, dec_degrees: 0.0 }
  ObjectList { name: "Everything", objects: List.filled(10_000, object) }
}

test "naming a member's lists doesn't copy their objects" {
  var state = State {}
  state.lists.put(("ann", "1"), Private("ann", longest_list()))
  ann = Viewer { reader: private_rows.read_as("ann") }
  names = tasks.isolated(limits: tasks.Limits { memory: 100_000 }, () => {
    ann.map_lists(state, (_, list) => copy list.name)
  })

  expect names == ["Everything"]
}
