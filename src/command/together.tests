// Whole reports of mills that compete for the same logs.
import server/scenarios
import ../main { Inputs, harvester_file, in_empty_folder, success }

// Each mill has a name, and the lines that follow the heading of its first product.
fn rival_mills(mills: [(Str, Str)], sample: Str, length_classes: Int = 1) -> Inputs {
  Inputs {
    harvester: harvester_file(length_classes, diameter_classes: 1),
    lists: mills.map(((mill, lines)) => {
      "mill {mill}\nprices per m3\ntrim 10 cm\nproduct Spruce, Saw\n{lines}"
    }),
    logs: "species,grade,length_cm,top_mm\n{sample}",
  }
}

const low_prices = "price 50 top from 15 cm under 30 cm\nprice 80 top from 30 cm under 50 cm"
const high_prices = "price 55 top from 15 cm under 30 cm\nprice 85 top from 30 cm under 50 cm"
const short_logs = "Spruce,,420,200\nSpruce,,420,400\n"
const long_logs = "Spruce,,520,200\nSpruce,,520,400\n"

test "a mill that's outbid for the thick logs takes the thin ones, but only with --together"
    with scenarios {
  (high, low) = ("lengths 4 m\n{high_prices}", "lengths 4 m\n{low_prices}")
  mills = [("Birk", high[..]), ("Ash", low[..])]
  in_empty_folder(() => {
    expect rival_mills(mills, short_logs).run("--together") == success("outbid")
    expect rival_mills(mills, short_logs).run() == success("outbid_alone")
    expect rival_mills(mills, "").run("--together") == success("no_logs")
  })
}

test "of two changes that gain the same, the first product's is made" with scenarios {
  lines = "lengths 4 m\n{low_prices}"
  inputs = rival_mills([("Cray", lines), ("Ash", lines)], short_logs)
  in_empty_folder(() => { expect inputs.run("--together") == success("tie") })
}

test "one change can lead to another" with scenarios {
  first = """
    lengths 3 4 5 m
    price 65 top from 25 cm under 30 cm
    price 70 top from 30 cm under 40 cm
    sample grades A
    """
  second = """
    lengths 3 4 5 m
    price 55 top from 20 cm under 25 cm
    price 80 top from 25 cm under 40 cm
    """
  sample = """
    Spruce,Saw,320,280
    Spruce,,420,260
    Spruce,A,420,220
    Spruce,Saw,420,280
    Spruce,,520,360
    Spruce,,520,280
    """
  inputs = rival_mills([("Ash", first), ("Birk", second)], sample)
  in_empty_folder(() => { expect inputs.run("--together") == success("both_changed") })
}

test "a preference costs only what no other mill makes up" with scenarios {
  choosy = "lengths 3 4 5 m\n{low_prices}\nprefer 3 4 m"
  rival = "lengths 5 m\nprice 85 top from 30 cm under 50 cm"
  inputs = rival_mills([("Ash", choosy), ("Birk", rival)], long_logs)
  in_empty_folder(() => {
    expect inputs.run("--together") == success("costly_preference")
  })
}

test "a preference costs nothing if another mill gets all the logs" with scenarios {
  choosy = "lengths 4 5 m\n{low_prices}\nprefer 4 m"
  rival = "lengths 5 m\nprice 85 top from 15 cm under 50 cm"
  inputs = rival_mills([("Ash", choosy), ("Birk", rival)], long_logs)
  in_empty_folder(() => {
    expect inputs.run("--together") == success("free_preference")
  })
}

test "tied logs go to the first product at the longer length, and unsold ones nowhere"
    with scenarios {
  first = """
    lengths 4 5 m
    price 40 top from 15 cm under 30 cm
    premium 10 lengths 4 m
    sample grades A
    """
  second = """
    lengths 4 m
    price 50 top from 15 cm under 70 cm
    sample grades A, B
    product Pine, Saw
    lengths 4 m
    price 60 top from 15 cm under 50 cm
    """
  sample = "Spruce,A,520,200\nSpruce,B,520,250\nSpruce,,420,650\nSpruce,A,420,100\nBirch,A,420,200"
  inputs = rival_mills([("Birk", first), ("Ash", second)], sample, length_classes: 2)
  in_empty_folder(() => { expect inputs.run("--together") == success("tied_logs") })
}
