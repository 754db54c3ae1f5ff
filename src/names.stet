// The names that the program keeps for itself, and the ones that it pays no attention to.

pub const waiting_area = "Leaving Soon"
pub const sign = "About Leaving Soon.txt"
pub const private_folder = ".leaving-soon"

const litter_names: List<Text> = [
  ".ds_store", ".directory", "thumbs.db", "ehthumbs.db", "desktop.ini",
]

// Whether this is a file that a computer drops when someone merely looks at a folder or opens a
// document. Changing one of these rescues nothing, so only add a name that nobody would choose.
pub fn is_litter(name: Str) -> Bool {
  litter_names.any(litter => name.equals_no_case_ascii(litter))
    or name.starts_with("._")
    or name.starts_with("~$")
    or (name.starts_with(".~lock.") and name.ends_with("#"))
}

const system_names: List<Text> = ["lost+found", "$RECYCLE.BIN", "System Volume Information"]

// Whether a name directly in the shared folder, a split folder or the waiting area is one to judge.
// A hidden one isn't, since it wouldn't be in plain view while it waited.
pub fn is_item(name: Str) -> Bool {
  not (name.starts_with(".")
    or is_litter(name)
    or name == waiting_area
    or name == sign
    or system_names.any(reserved => name == reserved))
}

expect ["Thumbs.db", ".DS_Store", "._rota.doc", "~$rota.docx", ".~lock.rota.odt#"].all(is_litter)
expect not ["thumbs.jpg", "rota~", ".notes", "$100 prize", ".~lock.smith"].any(is_litter)
expect is_item("Posters") and not [".git", "Leaving Soon", "lost+found", "Thumbs.db"].any(is_item)

// A thing in a split folder is named by its path, such as "Posters/Quiz". These take that apart.
pub fn folder_of(name: Str) -> Str? {
  (folder, some(_)) = name.cut('/') else return none
  folder
}

pub fn folders_of(items: [Text]) -> Set<Text> {
  Set.of(items.filter_map(name => folder_of(name).map(folder => copy folder)))
}

pub fn top_of(name: Str) -> Str { name.cut('/').0 }

pub fn base_of(name: Str) -> Str { name.cut('/').1 else name }

// Names an item in this split folder, or at the top if there's none.
pub fn inside(folder: Str?, base: Str) -> Text {
  if folder is some(outer) { "{outer}/{base}" } else { base }
}

expect ["Quiz", "Posters/Quiz"].all(name => inside(folder_of(name), base_of(name)) == name)

// The name that an item has once some folders at the top have been given new ones.
pub fn renamed(name: Str, new_names: Map<Text, Text>) -> Text {
  new_name = new_names.get(top_of(name)) else return name
  if name.has('/') { inside(new_name, base_of(name)) } else { new_name }
}

// Things have their last check below this, so that a holder there isn't taken for an item.
pub const checked_things = ".things"

pub fn in_checking(name: Str) -> Text {
  if name.has('/') { "{checked_things}/{name}" } else { name }
}

// A name for a record that has lost its own. It's hidden, so no item can have it.
pub fn aside(number: u64) -> Text { ".{number}" }

const max_name_bytes = 255  // This is Linux's limit.

// Returns another name for an item whose own is taken, such as "rota (rescued 2).ods". A file keeps
// its extension, so that it still opens.
pub fn alternative(name: Str, attempt: Int) -> Text {
  label = if attempt == 1 { " (rescued)" } else { " (rescued {attempt})" }
  (stem, ending) = match name.cut_last('.') {
    (before, some(extension)) if is_extension(extension) => (before, "{label}.{extension}")
    else => (name, label)
  }

  stem.first_bytes(max_name_bytes - ending.size) + ending
}

fn is_extension(text: Str) -> Bool { 1 <= text.size <= 10 and not text.has(' ') }

expect alternative("rota.ods", 1) == "rota (rescued).ods"
expect alternative("St. Mary's", 2) == "St. Mary's (rescued 2)"
expect alternative("é".repeat(125) + ".ods", 1) == "é".repeat(120) + " (rescued).ods"
