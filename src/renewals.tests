// Once an item has a season, it keeps it for as long as it's used then.
import server/scenarios { write_file }
import ./hall {
  drag, in_empty_hall, on_day, outlook, output_of, put, put_dated, split_folder, tidy, wait_until,
}

const used_each_june =
  "last used 10 June 2030, stays until 1 August 2031 (used around June each year)"

// Gives a folder a file for each of these months, which are written as "2030-06".
fn put_months(folder: Str, months: Str, day: Str) {
  for month in months.words() { put_dated("{folder}/{month}", "{month}-{day}") }
}

// Where Fete is once it has been put together with Rota, and the item that it's then part of.
table Merger   | fete: Str     | item: Str {
  fete_in_rota | "Rota/Fete"   | "Rota"
  rota_in_fete | "Fete"        | "Fete"
  joined       | "Events/Fete" | "Events"
}

test "an annual folder keeps its season once it's put together with a busy one" with scenarios {
  merger = each(Merger.all)
  in_empty_hall(() => {
    on_day("2030-04-10")
    within = if merger is :joined { "Events/" } else { "" }
    put_months("{within}Fete", "2028-06 2029-06", "10")
    put_months("{within}Rota", "2029-07 2029-08 2029-09 2029-10 2029-11 2029-12", "05")
    put_months("{within}Rota", "2030-01 2030-02 2030-03 2030-04", "05")
    if merger is :joined { split_folder("Events") }
    expect tidy() == ""
    match merger {
      :fete_in_rota => drag("Fete", "Rota/Fete")
      :rota_in_fete => drag("Rota", "Fete/Rota")
      :joined => _ = output_of("join", "Events")
    }

    expect tidy() == ""
    on_day("2030-06-10")
    put("{merger.fete}/poster")
    expect tidy() == "" and outlook(merger.item) == used_each_june
    on_day("2030-12-10")
    expect tidy() == ""
  })
}

test "a busy year doesn't end a season, and steady use doesn't start one" with scenarios {
  in_empty_hall(() => {
    // The ticket's answer for Rota is counted from midnight.
    wait_until("2030-06-05T00:00:00+01:00")
    put("Rota/2030-06")
    on_day("2030-06-20")
    put_months("Fete", "2027-06 2028-06 2029-06 2029-08 2029-10 2029-12", "10")
    put_months("Fete", "2030-02 2030-04 2030-06", "10")
    for month in 0..29 {
      put_months("Rota", "{2028 + month / 12}-{(month % 12 + 1).zero_pad(2)}", "05")
    }

    expect outlook("Fete") == used_each_june
    expect outlook("Rota") == "last used 5 June 2030, stays until 1 December 2030"
  })
}

test "a season that's shared out by a split is renewed, however busy the thing is" with scenarios {
  in_empty_hall(() => {
    put_months("Events/Jubilee", "2028-06", "10")
    put_months("Events/Fete", "2029-06", "10")
    expect tidy() == ""
    put_months("Events/Fete", "2028-08 2028-10 2028-12 2029-02 2029-04", "10")
    put_months("Events/Fete", "2029-08 2029-10 2029-12", "10")
    split_folder("Events")
    for month in ["02", "04", "06"] {
      on_day("2030-{month}-10")
      put("Events/Fete/poster")
      _ = tidy()
    }

    expect outlook("Events/Fete") == used_each_june
  })
}

// Month 24353 is June 2029, when Fete had its season. It has been used in every month since.
test "a renewal that older records missed is found when they're read" with scenarios {
  known = each("", `,"known_seasons":[24353]`)
  months = List.filled_by(13, offset => "{24_353 + offset}").join(",")
  in_empty_hall(() => {
    on_day("2030-06-10")
    put("Fete/poster")
    write_file(
      "hall/.leaving-soon/records.json",
      """
        \{"home":\{"Fete":\{"identity":1,"stamp":2,"life":\{"last_used":"2030-06-10T12:00:00Z",
        "earned_days":0,"spared_until":"2030-08-01T00:00:00Z","months_used":[{months}]{known}}}}}
        """,
    )

    expect outlook("Fete") == used_each_june
  })
}
