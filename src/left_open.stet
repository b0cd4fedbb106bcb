// Finds what keeps a route from getting two barriers, even though the plan may regroup.
import ./protection { wanted_barriers }
import ./regrouping { Obstacle, Regrouping }
import ./team { Member, can_close_file, can_close_folder }
import ./tree { Name, Tree }

// A file is given by its name on the route in question.
pub type Item = folder(Size) | file(Name)

pub data OpenItem { item: Item, obstacle: Obstacle }

// The way down to a folder. `best` is the most barriers that it could get, up to the number that's
// wanted, and `highest` is the first folder on it that's in the tree and has to stay open.
data Route { best: Size = 0, highest: Size? = none }

// Returns, for each route that can't get two barriers, the highest open item in the tree that can't
// be changed. Each is there once, with the folders first.
pub fn left_open(tree: Tree, team: [Member], regrouping: Regrouping) -> List<OpenItem> {
  var routes = List<Route>(), obstacles = Map<Size, Obstacle>()
  for at, folder in tree.folders {
    var route = if folder.parent is some(parent) { routes[parent] } else { Route {} }
    if route.best < wanted_barriers {
      if not folder.is_barrier()
          and not can_close_folder(tree, team, folder)
          and regrouping.folder_obstacle(tree, team, folder) is some(obstacle) {
        obstacles[at] = obstacle
        if folder.is_in_tree and route.highest is none { route.highest = at }
      } else {
        route.best += 1
      }
    }

    routes.push(route)
  }

  var blamed = Set<Size>(), files = List<OpenItem>()
  for file in tree.files {
    obstacle: Obstacle? = if file.is_barrier() or can_close_file(tree, team, file) {
      none
    } else {
      regrouping.file_obstacle(tree, team, file)
    }

    own = if obstacle is none { 1 } else { 0 }
    var own_name: Name? = none
    for name in file.names {
      route = routes[name.folder]
      if route.best + own >= wanted_barriers { continue }
      if route.highest is some(at) { blamed.add(at) } else if own_name is none { own_name = name }
    }

    if own_name is some(name) and obstacle is some(own_obstacle) {
      files.push(OpenItem { item: :file(name), obstacle: own_obstacle })
    }
  }

  blamed.keys().sorted().map(at => OpenItem { item: :folder(at), obstacle: obstacles[at] }) + files
}
