// Someone changes the tree while it's being surveyed. Each test tries that at every moment.
import file_details
import io
import sim
import server/scenarios { CommandResult, main_host, run_command, write_file }
import ../main { chmod, link, root_mount, symlink, with_files, with_tree }

const most_operations = 90

// Makes the change just before that file operation of the survey's, if it has so many.
fn survey_during(command: Str, operation: Int, change: concurrent fn()) -> CommandResult {
  (result, changed) =
    sim.pause_at_file_operation(operation, 1m, () => run_command(command), _ => change())
  if operation == most_operations { expect changed is none }  // So no operation was left out.
  result
}

fn rename(from: Path, to: Path) { main_host().run_function(() => io.rename(from, to)) }

fn point_current_at(target: Path) {
  main_host().run_function(() => {
    file_details.make_symlink(target, "/new")
    io.rename("/new", "/current")
  })
}

// What someone else might do to the tree.
type Edit =
  | move(Path, Path)
  | link(Path, Path)
  | remove(Path)
  | chmod(Path, Int)
  | chown(Path, Int?, Int?)
  | write(Path)
  | swap(Path, Path)
  | point_current_at(Path)

fn Edit.apply(self) {
  match self {
    :move(from, to) => rename(from, to)
    :link(from, at) => link(from, at)
    :remove(path) => main_host().run_function(() => io.remove_tree(path))
    :chmod(path, mode) => chmod(path, mode)
    :chown(path, user, group) =>
      main_host().run_function(() => file_details.chown(path, user, group))
    :write(path) => main_host().run_function(() => io.append_lines(path, "id,pay\n"))
    :swap(a, b) => expect main_host().run_function(() => io.swap(a, b))
    :point_current_at(target) => point_current_at(target)
  }
}

// The moves go to both ends of the walk, and out of the tree.
fn each_edit() -> Edit {
  path: Path = each("/srv/hr/comp/pay", "/srv/www/index.html")
  each(
    Edit.move(path, "/srv/a"),
    Edit.move(path, "/srv/hr/z"),
    Edit.move(path, "/outside"),
    Edit.link("/srv/hr/comp/offer.pdf", "{path}.link"),
    Edit.remove(path),
    Edit.chmod(path, 0o700),
  )
}

// The report is the one from before the change or the one from after it, or says that it can't
// tell.
fn expect_no_mixed_report(command: Str, change: Edit) {
  before = run_command(command)
  during = survey_during(command, each(1..=most_operations), () => change.apply())
  after = run_command(command)
  expect before.exit_code == 1

  // A file that gains a link between two sightings is unknown, which is a way to say so.
  if change is :link(_, _) and during.stdout.contains(" 1  with unknown protection") {
    expect during.exit_code is 1 | 3
  } else {
    expect during == before or during == after or during.exit_code is 2 | 3
  }
}

fn is_listed(result: CommandResult, path: Path) -> Bool {
  result.exit_code == 3 and result.stdout.contains("\n  {path.display()}: ")
}

fn with_one_file(mode: Int, scene: fn()) {
  with_files([root_mount], () => {
    write_file("/hr/comp/1.csv", "")
    chmod("/hr", 0o750)
    chmod("/hr/comp/1.csv", mode)
    scene()
  })
}

// Each way to change the item, beside the edit that undoes it.
fn changes_to(path: Path) -> List<(Edit, Edit)> {
  found = main_host().run_function(() => file_details.metadata(path, follow: false))
    else panic("the item is there")
  var changes: List<(Edit, Edit)> = [
    (:chmod(path, found.mode ^ 0o005), :chmod(path, found.mode)),
    (:chmod(path, found.mode ^ 0o1000), :chmod(path, found.mode)),
    (:chown(path, 61001, none), :chown(path, found.user, none)),
    (:chown(path, none, 61001), :chown(path, none, found.group)),
  ]
  if found.kind is :file { changes.push((:link(path, "/leak"), :remove("/leak"))) }
  changes
}

fn are_changes_listed(command: Str, operation: Int, path: Path) -> Bool {
  changes_to(path).all(((change, undo)) => {
    during = survey_during(command, operation, () => change.apply())
    undo.apply()
    is_listed(during, path)
  })
}

test "an exposed file that's moved during the survey doesn't leave an all-clear" with scenarios {
  operation = each(1..=most_operations)
  (from, to): (Path, Path) =
    each(("/srv/www", "/srv/site"), ("/srv/www/index.html", "/srv/index.html"))
  with_tree(() => {
    chmod("/srv/hr/comp", 0o750)
    expect survey_during("/srv", operation, () => rename(from, to)).exit_code is 1 | 3
  })
}

test "an exposed file isn't given the barriers of a folder that the top's link used to name"
    with scenarios {
  operation = each(1..=most_operations)
  with_tree(() => {
    chmod("/srv/hr/comp", 0o750)
    point_current_at("/srv/hr/comp/pay")
    result = survey_during("/current --all", operation, () => point_current_at("/srv/www"))
    expect not result.stdout.contains("index.html  (2 barriers)")
  })
}

test "a tree that changes during the survey gives no mixed report" with scenarios {
  change = each_edit()
  with_tree(() => {
    expect_no_mixed_report("/srv --all", change)
    expect run_command("/srv").exit_code is 0 | 1
  })
}

test "a way to the top that changes during the survey gives no mixed report" with scenarios {
  change = each(
    Edit.point_current_at("/srv/www"),
    Edit.swap("/srv/hr/comp", "/srv/www"),
    Edit.swap("/srv/hr", "/srv/www"),
    Edit.move("/srv/hr", "/moved"),
    Edit.chmod("/srv/hr", 0o755),
  )
  with_tree(() => {
    write_file("/srv/www/comp/jobs.html", "")
    point_current_at("/srv/hr/comp")
    expect_no_mixed_report("/current --all", change)
  })
}

test "a link out of the tree isn't missed when its path changes during the survey" with scenarios {
  change = each(
    Edit.move("/srv/hr", "/moved"),
    Edit.swap("/srv/hr", "/srv/www"),
    Edit.move("/srv/hr/comp/pay/link", "/srv/hr/comp/link"),
  )
  with_tree(() => {
    chmod("/srv/hr/comp", 0o750)
    symlink("/etc/group", "/srv/hr/comp/pay/link")
    write_file("/srv/www/comp/pay/link", "")
    during = survey_during("/srv/hr/comp", each(1..=most_operations), () => change.apply())
    expect during.exit_code is 2 | 3 or during == run_command("/srv/hr/comp")
  })
}

test "an exposed file that's moved between two folders doesn't leave an all-clear" with scenarios {
  folders = each("/srv/www /srv/site", "/srv/site /srv/www")
  change = each(
    Edit.move("/srv/www/index.html", "/srv/site/index.html"),
    Edit.swap("/srv/www", "/srv/site"),
  )
  with_tree(() => {
    main_host().run_function(() => io.make_folders("/srv/site"))
    during = survey_during(folders, each(1..=most_operations), () => change.apply())
    expect during.exit_code is 2 | 3
      or (during.exit_code == 1 and during.stdout.contains("index.html  (no barrier)"))
  })
}

test "a change between the walks of two nested folders gives no mixed report" with scenarios {
  folders = each("/srv/hr/comp/pay /srv/hr", "/srv/hr /srv/hr/comp/pay")
  change = each(
    Edit.move("/srv/hr/comp", "/srv/hr/z"),
    Edit.swap("/srv/hr/comp/pay", "/srv/www"),
    Edit.swap("/srv/hr", "/srv/www"),
    Edit.chmod("/srv/hr/comp", 0o700),
  )
  with_tree(() => expect_no_mixed_report("{folders} --all", change))
}

test "a file that never had two barriers at once isn't shown with two" with scenarios {
  with_one_file(0o644, () => {
    during = survey_during("/hr/comp", each(1..=most_operations), () => {
      chmod("/hr", 0o755)
      chmod("/hr/comp/1.csv", 0o640)
    })

    expect during.exit_code == 1 or is_listed(during, "/hr")
  })
}

// So every item is first seen before any is last seen, and the report was true between the two.
test "there's a moment in a survey at which any change to any item is listed" with scenarios {
  command = each("/srv/hr/comp /srv/www", "/srv/www /srv/hr/comp/pay /srv/hr/comp --sensitive pay")
  items: List<Path> = [
    "/srv/www/index.html",
    "/srv/hr/comp/offer.pdf",
    "/srv/hr/comp/pay/2026.csv",
    "/srv/hr/comp/pay/2027.csv",
    "/srv/hr/comp/pay",
    "/srv/hr/comp",
    "/srv/www",
    "/srv/hr",
    "/srv",
  ]
  with_tree(() => {
    link("/srv/hr/comp/pay/2027.csv", "/srv/hr/comp/pay/copy.csv")
    operations = List.filled_by(most_operations, at => at + 1)
    expect operations.any(operation => {
      items.all(path => are_changes_listed(command, operation, path))
    })
  })
}

test "writing to a file, or adding or removing things above the tree, is no change" with scenarios {
  change = each(Edit.write("/hr/comp/1.csv"), Edit.write("/hr/new.txt"), Edit.remove("/hr/old"))
  with_one_file(0o640, () => {
    write_file("/hr/old/1.csv", "")
    before = run_command("/hr/comp")
    during = survey_during("/hr/comp", each(1..=most_operations), () => change.apply())
    expect before.exit_code == 0 and during == before
  })
}
