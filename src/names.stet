// The names that the program keeps for itself, and the ones that it pays no attention to.

pub const waiting_area = "Leaving Soon"
pub const private_folder = ".leaving-soon"

const litter_names: List<Text> = [
  ".ds_store", ".directory", "thumbs.db", "ehthumbs.db", "desktop.ini",
]

// Whether this is a file that a computer drops when someone merely looks at a folder or opens a
// document. Changing one of these rescues nothing, so only add a name that nobody would choose.
pub fn is_litter(name: Str) -> Bool {
  litter_names.any(litter => name.equals_no_case_ascii(litter))
    or name.starts_with("._")
    or name.starts_with("~$")
    or (name.starts_with(".~lock.") and name.ends_with("#"))
}

const system_names: List<Text> = ["lost+found", "$RECYCLE.BIN", "System Volume Information"]

// Whether a name at the top of the shared folder, or of the waiting area, is one to judge. A hidden
// one isn't, since it wouldn't be in plain view while it waited.
pub fn is_item(name: Str) -> Bool {
  not (name.starts_with(".")
    or is_litter(name)
    or name == waiting_area
    or system_names.any(reserved => name == reserved))
}

expect ["Thumbs.db", ".DS_Store", "._rota.doc", "~$rota.docx", ".~lock.rota.odt#"].all(is_litter)
expect not ["thumbs.jpg", "rota~", ".notes", "$100 prize", ".~lock.smith"].any(is_litter)
expect is_item("Posters") and not [".git", "Leaving Soon", "lost+found", "Thumbs.db"].any(is_item)
