// Types generated steps into the real view, and compares the file and the audits with a plain model
// that's written from the spec.
import system { FakeDisk }
import ./driver { Driver, escape, saved }
import ./inventory { Inventory }
import ./samples { id_of, school }

with Fs, Disk, FileInfo, FileControl = FakeDisk.new()

// These are the tags in `school`.
table Item   | tag: Str {
  cart       | "CT-1"
  case       | "CS-1"
  laptop     | "A-1"
  charger    | "A-2"
  microscope | "A-3"
  projector  | "A-4"
}

table Room | tag: Str {
  lab      | "101"
  library  | "102"
}

type Person = ann | bo
type Location = room(Room) | item(Item) | person(Person)

type Step =
  | move_into(Item, Item)
  | move_to_room(Item, Room)
  | move_container(Item, Room)
  | check_out(Item, Person)
  | audit(Room, scanned: List<Item>)
  | restart

type Model { locations: Map<Item, Location> }

fn Model.new() -> Model {
  var locations = Map<Item, Location>()
  locations[:cart] = :room(:lab)
  locations[:case] = :item(:cart)
  locations[:laptop] = :item(:case)
  locations[:charger] = :item(:case)
  locations[:microscope] = :room(:lab)
  locations[:projector] = :room(:library)
  Model { locations }
}

fn Model.location(self, item: Item) -> Location { @locations.get(item) else panic("it's lost") }

fn Model.is_inside(self, item: Item, container: Item) -> Bool {
  @location(item) is :item(outer) and (outer == container or @is_inside(outer, container))
}

fn Model.outermost(self, item: Item) -> Location {
  if @location(item) is :item(outer) { @outermost(outer) } else { @location(item) }
}

fn tag_of(location: Location) -> Str {
  match location {
    :room(room) => room.tag
    :item(item) => item.tag
    :person(person) => person.name
  }
}

fn expect_agreement(inventory: Inventory, model: Model) {
  for item in Item.all {
    id = id_of(inventory, item.tag)
    location = inventory.location_of(id) else panic("{item.tag} has no location")
    expect inventory.at(location).tag == tag_of(model.location(item))
    expect inventory.at(inventory.place_of(id)).tag == tag_of(model.outermost(item))
  }

  // The tree lists each item once.
  tags = samples.shape(inventory).replace(".", "").words().map(word => copy word)
  for item in Item.all { expect tags.count(tag => tag == item.tag) == 1 }
}

fn expect_audit(edit driver: Driver, model: Model, room: Room, scanned: [Item]) {
  screen = driver.press("/{room.tag}\ra" + scanned.map(item => "{item.tag}\r").join(""))
  (_, some(lists)) = screen.cut_text("│Unexpected:") else panic("there's no report")
  (unexpected, some(missing)) = lists.cut_text("│Missing:") else panic("there's no report")
  for item in Item.all {
    belongs = model.outermost(item) == :room(room)
    expect missing.contains("│{item.tag} ") == (belongs and not scanned.has(item))
    expect unexpected.contains("│{item.tag} ") == (scanned.has(item) and not belongs)
  }

  _ = driver.press(escape)
  if not scanned.is_empty() { _ = driver.press("y") }
}

fn take_step(edit driver: Driver, edit model: Model, step: Step) {
  match step {
    :move_into(item, destination) => {
      is_refused = destination == item or model.is_inside(destination, item)
      expect driver.press("/{item.tag}\rm{destination.tag}\r").contains("Can't move") == is_refused
      if is_refused { _ = driver.press(escape) } else { model.locations[item] = :item(destination) }
    }
    :move_to_room(item, room) => {
      _ = driver.press("/{item.tag}\rm{room.tag}\r")
      model.locations[item] = :room(room)
    }
    :move_container(item, room) => {
      screen = driver.press("/{item.tag}\rM")
      if model.location(item) is :item(container) {
        _ = driver.press("{room.tag}\r")
        model.locations[container] = :room(room)
      } else {
        expect screen.contains("isn't in a container")
      }
    }
    :check_out(item, person) => {
      _ = driver.press("/{item.tag}\ro{person.name}\r")
      model.locations[item] = :person(person)
    }
    :audit(room, scanned) => expect_audit(edit driver, model, room, scanned)
    :restart => driver = Driver.open()
  }
}

test "the program agrees with the model" (steps: List<Step>) {
  set_time_limit(120s)
  var driver = Driver.new(school()), model = Model.new()
  for step in steps {
    take_step(edit driver, edit model, step)
    expect_agreement(driver.app.inventory.value, model)
    expect_agreement(saved(), model)
  }
}
