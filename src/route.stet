// Paths as plain values. Nothing here looks at the disk.

// A relative path in its one shortest spelling: `ups` times `..`, and then `names`. A file's place
// is its route from the top of the folder that's checked.
pub data Route { ups: Size = 0, names: List<Text> = [] }

pub spec fn is_name(step: [u8]) -> Bool { step != "" and step != "." and step != ".." }

pub spec fn goes_up_first(steps: [[u8]]) -> Bool {
  every j in 0..steps.size {
    every i in 0..j { not (is_name(steps[i]) and steps[j] == "..") }
  }
}

pub spec fn Route.is_spelled_by(self, steps: [[u8]]) -> Bool {
  @ups == steps.count_of("..") and @names == steps.filter(step => is_name(step))
}

// Resolves `.` and `..` by the text alone, as a browser does.
pub fn Route.of_steps(steps: [Text]) -> Route {
  claim every name in result.names { is_name(name) and steps.has(name) }
  claim if goes_up_first(steps) { result.is_spelled_by(steps) }

  var route = Route {}
  for at, step in steps {
    invariant if goes_up_first(steps) { route.is_spelled_by(steps[..at]) }

    match step {
      "" | "." => {}
      ".." => if route.names.pop() is none { route.ups += 1 }
      else => route.names.push(step)
    }
  }

  route
}

pub fn Route.child(self, name: Str) -> Route {
  var child = copy self
  child.names.push(name)
  child
}

// Returns the last name, or "" for the top folder and those above it.
pub fn Route.name(self) -> Str { @names.last() else "" }

// Returns the names of the folders that the last name is in.
pub fn Route.folders(self) -> [Text] { @names[..max(@names.size - 1, 0)] }

pub fn Route.parent(self) -> Route { Route { ups: @ups, names: @folders() } }

// Returns the place that this route leads to from a folder.
pub fn Route.followed_from(self, folder: [Text]) -> Route {
  if @ups > folder.size { return Route { ups: @ups - folder.size, names: @names } }
  Route { names: folder[..folder.size - @ups].list() + @names }
}

// Returns a route from a folder to a place.
pub fn between(folder: [Text], place: Route) -> Route {
  claim result.followed_from(folder) == place

  if place.ups > 0 {
    return Route { ups: folder.size + place.ups, names: place.names }
  }

  shared = folder.common_prefix(place.names).size
  Route { ups: folder.size - shared, names: place.names[shared..] }
}

pub fn Route.steps(self) -> List<Text> {
  claim result.size == @ups + @names.size
  claim every step in result { step == ".." or @names.has(step) }
  claim if every name in @names { is_name(name) } {
    goes_up_first(result) and @is_spelled_by(result)
  }

  ups: List<Text> = List.filled(@ups, "..")
  prove ups.count_of("..") == @ups and ups.filter(step => is_name(step)).size == 0
  ups + @names
}

pub fn Route.text(self) -> Text { @steps().join("/") }

fn route(path: Str) -> Route { Route.of_steps(path.split('/').map(step => "{step}")) }

test "dots and doubled slashes are resolved" {
  expect route("./a//b/../c/").text() == "a/c"
  expect route("a/../../../b") == Route { ups: 2, names: ["b"] }
}

test "a route is followed from a folder, and may leave the top one" {
  expect route("../c").followed_from(["a", "b"]).text() == "a/c"
  expect route("../../../c").followed_from(["a", "b"]).text() == "../c"
}

test "a route goes up no further than it has to" {
  expect between(["a", "b"], route("a/c/d")).text() == "../c/d"
  expect between(["a", "b"], route("a/b")).text() == ""
  expect between(["a"], route("../b")).text() == "../../b"
}
