// Three small schools for tests, and ways to look at one by tag.
import ../inventory { Entry, EntryId, Inventory, Kind }
import ../outline

pub fn id_of(inventory: Inventory, tag: Str) -> EntryId {
  inventory.find(tag) else panic("nothing is tagged {tag}")
}

pub fn put(edit inventory: Inventory, kind: Kind, tag: Str, name: Str, location: Str? = none) {
  _ = inventory.add(Entry { kind, tag, name }, location.map(outer => id_of(inventory, outer)))
}

// The example school without its loan.
pub fn school() -> Inventory {
  var inventory = Inventory.new()
  put(edit inventory, :room, "101", "Science lab")
  put(edit inventory, :room, "102", "Library")
  put(edit inventory, :cart, "CT-1", "Laptop cart", "101")
  put(edit inventory, :case, "CS-1", "Blue case", "CT-1")
  put(edit inventory, :asset, "A-1", "ThinkPad", "CS-1")
  put(edit inventory, :asset, "A-2", "Charger", "CS-1")
  put(edit inventory, :asset, "A-3", "Microscope", "101")
  put(edit inventory, :asset, "A-4", "Projector", "102")
  inventory
}

pub const school_shape = "101 .CT-1 ..CS-1 ...A-1 ...A-2 .A-3 102 .A-4"

// Returns every tag in the order of the tree, each after a dot for each thing that it's inside.
pub fn shape(inventory: Inventory) -> Text {
  outline.all_rows(inventory).map(row => ".".repeat(row.depth) + inventory.at(row.id).tag).join(" ")
}

// The file in examples/school.json.
pub const example_file = """
  \{"entries":[
  \{"kind":"room","tag":"101","name":"Science lab"},
  \{"kind":"cart","tag":"CT-1","name":"Laptop cart","in":"101"},
  \{"kind":"case","tag":"CS-1","name":"Blue case","in":"CT-1"},
  \{"kind":"asset","tag":"A-1","name":"ThinkPad","in":"CS-1"},
  \{"kind":"asset","tag":"A-2","name":"Charger","in":"CS-1"},
  \{"kind":"asset","tag":"A-3","name":"Microscope","in":"101"},
  \{"kind":"room","tag":"102","name":"Library"},
  \{"kind":"asset","tag":"A-4","name":"Projector","in":"102"},
  \{"kind":"asset","tag":"A-5","name":"Camera","with":"Ann Lee","from":"102"}
  ]}
  """

// The file in examples/school.json, with a monitor and a second case at its end.
pub const stocked_file = """
  \{"entries":[
  \{"kind":"room","tag":"101","name":"Science lab"},
  \{"kind":"cart","tag":"CT-1","name":"Laptop cart","in":"101"},
  \{"kind":"case","tag":"CS-1","name":"Blue case","in":"CT-1"},
  \{"kind":"asset","tag":"A-1","name":"ThinkPad","in":"CS-1"},
  \{"kind":"asset","tag":"A-2","name":"Charger","in":"CS-1"},
  \{"kind":"asset","tag":"A-3","name":"Microscope","in":"101"},
  \{"kind":"room","tag":"102","name":"Library"},
  \{"kind":"asset","tag":"A-4","name":"Projector","in":"102"},
  \{"kind":"asset","tag":"A-5","name":"Camera","with":"Ann Lee","from":"102"},
  \{"kind":"asset","tag":"MON-7","name":"Monitor","in":"102"},
  \{"kind":"case","tag":"CS-20","name":"Red case","in":"102"}
  ]}
  """
