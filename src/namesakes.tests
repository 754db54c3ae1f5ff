// A name ties an item to a waiting thing only where that came from, or if nothing else shows where
// it went.
import server/scenarios
import ./busy_hall { with_things_listed }
import ./hall { drag, listing, on_day, outlook, put, remove, rescued, run_on_hall, set_mode, tidy }

test "a copy earns the longer life only where its original came from" with scenarios {
  with_things_listed(["Posters", "Rotas"], () => {
    drag("Posters", "Publicity")
    drag("Rotas", "Posters")
    for path in ["dance.pdf", "Posters/dance.pdf", "Publicity/dance.pdf"] { put(path) }
    expect tidy() == rescued("Publicity/dance.pdf")
    put("Publicity/dance.pdf", text: "again")
    expect tidy() == "" and listing("Leaving Soon/Posters") == "Quiz, dance.pdf"
  })
}

test "a thing that's dragged back and saved as a new file is rewarded wherever it lands"
    with scenarios {
  (path, item) = each(
    ("Posters/dance.pdf", "Posters/dance.pdf"),
    ("Rotas/dance.pdf", "Rotas/dance.pdf"),
    ("dance.pdf", "dance.pdf"),
    ("Club/dance.pdf", "Club"),
  )
  with_things_listed(["Posters", "Rotas"], () => {
    put("Club/a")
    drag("Leaving Soon/Posters/dance.pdf", path)
    put(path, text: "edited")
    expect tidy() == rescued(item)
  })
}

test "so is an item from the top that lands in a split folder" with scenarios {
  with_things_listed(["Posters"], () => {
    put("form.doc")
    _ = tidy()
    on_day("2030-08-01")
    _ = tidy()
    drag("Leaving Soon/form.doc", "Posters/form.doc")
    put("Posters/form.doc", text: "edited")
    expect tidy() == rescued("Posters/form.doc")
  })
}

test "a rescue earns nothing for namesakes that are made or used on the same day" with scenarios {
  with_things_listed(["Posters", "Rotas"], () => {
    for path in ["Rotas/dance.pdf", "Posters/Fete/dance.pdf"] { put(path) }
    expect tidy() == ""
    for path in ["dance.pdf", "Club/dance.pdf", "Rotas/dance.pdf", "Posters/Fete/dance.pdf"] {
      put(path, text: "today")
    }

    drag("Leaving Soon/Posters/dance.pdf", "Posters/dance.pdf")
    if each(false, true) { put("Posters/dance.pdf", text: "edited") }
    expect tidy() == rescued("Posters/dance.pdf")
  })
}

test "removing a waiting thing earns nothing for a namesake that's used" with scenarios {
  with_things_listed(["Posters"], () => {
    put("Quiz/c.pdf")
    expect tidy() == ""
    put("Quiz/d.pdf")
    remove("Leaving Soon/Posters/Quiz")
    expect tidy() == ""
  })
}

test "a namesake doesn't cost a thing its reward while it can't be found" with scenarios {
  with_things_listed(["Posters"], () => {
    for path in ["dance.pdf", "Club/private/a"] { put(path) }
    expect tidy() == ""
    drag("Leaving Soon/Posters/dance.pdf", "Club/private/dance.pdf")
    set_mode("Club/private", 0)
    expect run_on_hall("tidy").exit_code == 1
    set_mode("Club/private", 0o755)
    expect tidy() == rescued("Club") and not outlook("dance.pdf").contains("earned")
  })
}
