// A rescue earns its reward even if the hall, or the item, has been copied.
import file_details
import io
import server/scenarios
import ./busy_hall { in_empty_hall, on_day, outlook, output_of, put_dated, rescued, tidy }
import ./hall { by_hand, drag, put }

// Replaces the hall with a copy of itself, as `cp -a` would make.
fn copy_hall() {
  by_hand(() => {
    io.rename_new("hall", "old disk")
    (from, to) = (io.Folder.open_to_read("old disk"), io.Folder.open_or_create("hall"))
    for entry in from.walk(enter: _ => true) {
      metadata = file_details.metadata_in(from, entry.name) else panic("it's listed")
      if metadata.kind is :folder {
        to.make_folders(entry.name)
      } else {
        to.save(entry.name, from.read(entry.name))
      }

      file_details.set_metadata(to, entry.name, mode: metadata.mode, modified: metadata.modified)
    }
  })
}

fn rescued_again(name: Str) -> Text { "Rescued, and may now sit unused for 720 days: {name}\n" }

test "a rescue from a hall that has been copied earns as much as any other" with scenarios {
  in_empty_hall(() => {
    for path in ["Posters/a.pdf", "Posters/b.pdf"] { put_dated(path, "2020-05-04") }
    _ = tidy()
    drag("Leaving Soon/Posters", "Posters")
    expect tidy() == rescued("Posters")
    on_day("2031-01-10")
    expect tidy() == "Moved to Leaving Soon: Posters\n"
    copy_hall()
    on_day("2031-01-11")
    expect tidy() == ""
    on_day("2031-04-20")
    if each(true, false) {
      by_hand(() => io.make_folders("hall/Keep"))
      drag("Leaving Soon/Posters", "Keep/Posters")
      expect tidy() == rescued_again("Keep")
      expect outlook("Keep")
        == "last used 20 April 2031, stays until 9 April 2033 (earned 720 days)"
    } else {
      drag("Leaving Soon/Posters/a.pdf", "a.pdf")
      expect tidy().ends_with(rescued_again("Posters") + rescued_again("a.pdf"))
    }
  })
}
