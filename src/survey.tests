// Surveys of items, and looks at the folder that they're in.
import system { FakeDisk, FileTime }
import ./looks

with Fs, Disk, FileInfo, FileControl = FakeDisk.new()

fn year(number: Int) -> Moment { Moment.epoch() + 8760h * number }

fn put(path: Path, text: Str, modified: Moment) {
  io.save(path, text)
  file_details.set_times(path, FileTime.of(modified), FileTime.of(modified))
}

fn hall() -> io.Folder {
  io.make_folders("hall/Fete/stalls")
  put("hall/Fete/poster", "roll up", year(40))
  put("hall/Fete/stalls/cakes", "Ann", year(45))
  io.Folder.open_to_edit("hall")
}

test "a folder is as new as its newest file, however deep, and litter doesn't count" {
  top = hall()
  before = survey(top, "Fete")
  put("hall/Fete/Thumbs.db", "", year(50))
  put("hall/Fete/stalls/.~lock.cakes#", "", year(50))
  after = survey(top, "Fete")
  expect after.newest == year(45) and after.stamp == before.stamp
}

test "a move keeps an item's stamp and identity" {
  top = hall()
  put("hall/rota", "Bob", year(41))
  name = each("Fete", "rota")
  before = survey(top, name)
  top.make_folders("elsewhere")
  top.rename_new(name, "elsewhere/{name}")
  elsewhere = top.subfolder("elsewhere")
  expect survey(elsewhere, name) == before

  // A new name changes just the one mark that goes by it.
  elsewhere.rename_new(name, "renamed")
  after = survey(elsewhere, "renamed")
  expect Survey { ..after, marks: before.marks } == before
  expect before.marks.count(mark => not after.marks.has(mark)) == 1
}

type Change = edit_text | touch | add_old_file | remove | rename | add_folder | add_hidden_file

test "each kind of change gives a new stamp" {
  top = hall()
  before = survey(top, "Fete")
  match each(Change.all) {
    :edit_text => put("hall/Fete/poster", "roll up!", year(40))
    :touch => put("hall/Fete/poster", "roll up", year(40) + 1us)
    :add_old_file => put("hall/Fete/map", "", year(1))
    :remove => io.remove("hall/Fete/poster")
    :rename => io.rename("hall/Fete/poster", "hall/Fete/stalls/poster")
    :add_folder => io.make_folders("hall/Fete/games")
    :add_hidden_file => put("hall/Fete/.notes", "", year(1))
  }

  expect survey(top, "Fete").stamp != before.stamp
}

test "a folder with no files goes by its own time" {
  top = hall()
  io.make_folders("hall/Empty")
  file_details.set_times("hall/Empty", FileTime.of(year(30)), FileTime.of(year(30)))
  expect survey(top, "Empty").newest == year(30)
}

test "links aren't followed, and aren't items" {
  top = hall()
  put("outside", "", year(40))
  file_details.make_symlink("../../outside", "hall/Fete/link")
  file_details.make_symlink("Fete", "hall/Shortcut")
  before = survey(top, "Fete")
  put("outside", "changed", year(50))
  expect survey(top, "Fete") == before
  expect looks.item_names(top) == ["Fete"]
}

test "an item that can't be seen whole isn't judged" {
  top = hall()
  file_details.chmod("hall/Fete/stalls", 0)
  expect survey(top, "Fete") fails :unreadable(io.Error { reason: :denied, .. })
}

test "an item with another disk in it isn't judged" {
  top = hall()
  Fs.mount(each("hall/Fete", "hall/Fete/stalls"))
  expect survey(top, "Fete") fails :other_disk
}

test "a folder that's tidied separately isn't judged" {
  top = hall()
  io.make_folders("hall/Fete/.leaving-soon")
  expect survey(top, "Fete") fails :own_records
}

fn look_in_fete(top: io.Folder) -> looks.Look { looks.look_at(top, Set.of(["Fete"])) }

test "a folder that's entered has an item for each thing that would be judged at the top" {
  top = hall()
  for name in [".notes", "Thumbs.db", "Leaving Soon"] { put("hall/Fete/{name}", "", year(40)) }
  file_details.make_symlink("poster", "hall/Fete/link")
  look = look_in_fete(top)
  expect look.found.keys() == ["Fete/poster", "Fete/stalls"] and look.entered.keys() == ["Fete"]
  for name, seen in look.found { expect seen.stamp == survey(top, name).stamp }
}

test "what's wrong with one thing blocks only that, and what's wrong with its folder blocks all" {
  top = hall()
  name = each("Fete", "Fete/stalls")
  match each(0..3) {
    0 => file_details.set_metadata(top, name, mode: 0)
    1 => Fs.mount("hall/{name}")
    else => top.make_folders("{name}/.leaving-soon")
  }

  look = look_in_fete(top)
  expect look.blocked.keys() == [name] and look.found.has("Fete/poster") == (name != "Fete")
}
