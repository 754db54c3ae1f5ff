// A hall in London whose clutter is inside folders that are always in use.
import ./hall { in_empty_hall, on_day, output_of, put_dated, split_folder, tidy }

// A tidy has just run, and moved nothing.
pub fn in_busy_hall(story: fn()) {
  in_empty_hall(() => {
    for path in ["Posters/Quiz/a.pdf", "Posters/dance.pdf", "Rotas/Quiz/b.ods"] {
      put_dated(path, "2020-05-04")
    }

    put_dated("Posters/panto.pdf", "2029-12-10")
    put_dated("Rotas/january.ods", "2030-01-02")
    expect tidy() == ""
    story()
  })
}

// These folders were split, and their idle things went on a notice. It's now 11 January.
pub fn with_things_listed(folders: [Str], story: fn()) {
  in_busy_hall(() => {
    for name in folders { split_folder(name) }
    for command in ["tidy", "notice"] { _ = output_of(command) }
    on_day("2030-01-11")
    story()
  })
}

pub const unused_panto = "last used 10 December 2029, stays until 8 June 2030"
