// What the records know of holders, the folders in the waiting area where things from split folders
// wait. A holder isn't an item and has no life, so all that's saved is which split last used it.
part of ledger

// `sources` are the numbers of the split folders that it's for.
pub data Holder { name: Text, sources: List<Size> }

// Whether it's for several, as when one has taken the name of another whose things are waiting.
pub fn Holder.is_mixed(self) -> Bool { @sources.size > 1 }

pub fn Ledger.holder(self, name: Str) -> Holder { Holder { name, sources: @sources_of(name) } }

fn Ledger.sources_of(self, holder: Str) -> List<Size> {
  of_things = @waiting.filter_map((name, record) => {
    if names.folder_of(name) == holder { record.split } else { none }
  })

  if not of_things.is_empty() { return Set.of(of_things).keys().sorted() }
  if @holders.get(holder) is some(number) and @split_folder(number) is not none { return [number] }
  if @splits.get(holder) is some(split) { [split.number] } else { [] }
}

// The holders in which these items wait, by name.
pub fn Ledger.holders_of(self, items: [Text]) -> Map<Text, Holder> {
  Map.of(names.folders_of(items).keys(), name => (copy name, @holder(name)))
}

// The names under which a folder in the waiting area may be a holder.
pub fn Ledger.holder_names(self) -> List<Text> {
  Set.of(@holders.keys() + @splits.keys()).keys().filter(name => not @waiting.has(name))
}

pub fn Ledger.keep_holders(edit self, remaining: Set<Text>) {
  claim identical(self, Ledger { ..old self, holders: @holders })

  @holders.retain((name, _) => remaining.has(name))
}

// A folder with a holder's name is one, unless someone has given that name to a folder that's
// known. But some disks give a holder that a tidy makes the identity of an item that it has just
// erased.
pub fn Ledger.is_holder(self, name: Str, identity: u64?) -> Bool {
  if @holders.has(name) { not @has_at_home(identity) } else { not @knows(identity) }
}

// Returns the split folder that something in the waiting area goes back into, or none for the top.
pub fn Ledger.folder_for(self, name: Str) -> Text? {
  holder = try names.folder_of(name)
  number = @waiting.get(name)?.split else @holders.get(holder) else try @splits.get(holder)?.number
  @split_folder(number)
}

// Whether anything in the waiting area would go back into this split folder.
pub fn Ledger.has_things_waiting(self, folder: Str, area: Look) -> Bool {
  unseen = @waiting.keys().filter(name => area.blocks(name))
  (area.found.keys() + area.blocked.keys() + unseen).any(name => @folder_for(name) == folder)
}
