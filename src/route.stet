// Paths as plain values. Nothing here looks at the disk.

// A relative path in its one shortest spelling: `ups` times `..`, and then `names`. A file's place
// is its route from the top of the folder that's checked.
pub data Route { ups: Size = 0, names: List<Text> = [] }

// Resolves `.` and `..` by the text alone, as a browser does.
pub fn Route.of_steps(steps: [Text]) -> Route {
  var route = Route {}
  for step in steps {
    match step {
      "" | "." => {}
      ".." => if route.names.pop() is none { route.ups += 1 }
      else => route.names.push(step)
    }
  }

  route
}

pub fn Route.child(self, name: Str) -> Route {
  var child = copy self
  child.names.push(name)
  child
}

// Returns the last name, or "" for the top folder and those above it.
pub fn Route.name(self) -> Str { @names.last() else "" }

// Returns the names of the folders that the last name is in.
pub fn Route.folders(self) -> [Text] { @names[..max(@names.size - 1, 0)] }

// Returns the place that this route leads to from a folder.
pub fn Route.followed_from(self, folder: [Text]) -> Route {
  if @ups > folder.size { return Route { ups: @ups - folder.size, names: @names } }
  Route { names: folder[..folder.size - @ups].list() + @names }
}

// Returns a route from a folder to a place.
pub fn between(folder: [Text], place: Route) -> Route {
  claim result.followed_from(folder) == place

  if place.ups > 0 {
    return Route { ups: folder.size + place.ups, names: place.names }
  }

  shared = folder.common_prefix(place.names).size
  Route { ups: folder.size - shared, names: place.names[shared..] }
}

pub fn Route.text(self) -> Text { (List.filled(@ups, "..") + @names).join("/") }

fn route(path: Str) -> Route { Route.of_steps(path.split('/').map(step => "{step}")) }

test "dots and doubled slashes are resolved" {
  expect route("./a//b/../c/").text() == "a/c"
  expect route("a/../../../b") == Route { ups: 2, names: ["b"] }
}

test "a route is followed from a folder, and may leave the top one" {
  expect route("../c").followed_from(["a", "b"]).text() == "a/c"
  expect route("../../../c").followed_from(["a", "b"]).text() == "../c"
}

test "a route goes up no further than it has to" {
  expect between(["a", "b"], route("a/c/d")).text() == "../c/d"
  expect between(["a", "b"], route("a/b")).text() == ""
  expect between(["a"], route("../b")).text() == "../../b"
}
