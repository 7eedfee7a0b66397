// The reasons that the report gives for what a grid loses.
import server/scenarios
import ../main { Inputs, harvester_file, in_empty_folder, spruce_list, spruce_logs, success }

test "a premium that the cell carries isn't blamed for a deduction" with scenarios {
  inputs = Inputs {
    harvester: harvester_file(diameter_classes: 1),
    lists: ["{spruce_list("Ash", "4 m")}\npremium 9 top from 25 cm\ndeduct 20 top from 32 cm"],
    logs: spruce_logs([(412, 200), (412, 300), (412, 350)]),
  }

  in_empty_folder(() => { expect inputs.run() == success("carried_premium") })
}

test "a list in feet has both kinds of rounding, and every condition to judge by eye"
    with scenarios {
  list = """
    mill Ash
    prices per MBF of 5.4 m3
    product Fir, #2 Saw
    lengths 16 ft
    trim 6 to 12 in
    max butt 50 cm
    price 400 top from 8 in
    premium 30 if clear
    deduct 15 if stained
    check No metal
    """
  inputs = Inputs {
    harvester: harvester_file(more_lines: "price step 0.5\ntaper 15 mm per m"),
    lists: [list],
    logs: "species,length_cm,top_mm\nFir,510,250\nFir,502.95,300\nFir,510,205\n",
  }

  in_empty_folder(() => { expect inputs.run() == success("by_eye_and_rounding") })
}

test "a product has no grid if the window overshoots the mill's trim" with scenarios {
  list = """
    mill Ash
    prices per m3
    product Spruce, Saw
    lengths 4 m
    trim 10 to 13 cm
    price 60 top from 15 cm
    """
  inputs = Inputs { harvester: harvester_file(), lists: [list], logs: spruce_logs([(412, 200)]) }

  in_empty_folder(() => { expect inputs.run() == success("trim_overshot") })
}

test "a length is left out if its class would overlap another" with scenarios {
  list = """
    mill Ash
    prices per m3
    product Spruce, Saw
    lengths 4 4.02 m
    trim 10 cm
    price 60 top from 15 cm under 40 cm
    """
  inputs = Inputs {
    harvester: harvester_file(),
    lists: [list],
    logs: spruce_logs([(420, 300), (411, 200)]),
  }

  in_empty_folder(() => { expect inputs.run() == success("overlapping_classes") })
}

test "a size that may fetch nothing is left out, and a premium that's rounded away is named"
    with scenarios {
  list = """
    mill Ash
    prices per m3
    product Spruce, Saw
    lengths 4 m
    trim 10 cm
    price 60 top from 15 cm under 40 cm
    premium 3 top from 20 cm under 30 cm
    deduct 60 top from 30 cm if rotten
    """
  inputs = Inputs {
    harvester: harvester_file(length_classes: 1, diameter_classes: 1, more_lines: "price step 5"),
    lists: [list],
    logs: spruce_logs([(412, 180), (412, 250), (412, 350)]),
  }

  in_empty_folder(() => { expect inputs.run() == success("unpaid_and_rounded") })
}

test "a higher price that's flattened is listed apart from a premium" with scenarios {
  list = """
    mill Ash
    prices per m3
    product Spruce, Saw
    lengths 4 m
    trim 10 cm
    overlapping prices highest
    price 60 top from 15 cm under 40 cm
    price 70 top from 20 cm under 40 cm
    premium 9 top from 30 cm
    """
  inputs = Inputs {
    harvester: harvester_file(length_classes: 1, diameter_classes: 1),
    lists: [list],
    logs: spruce_logs([(412, 180), (412, 190), (412, 250), (412, 350)]),
  }

  in_empty_folder(() => { expect inputs.run() == success("highest_price") })
}

test "of two lengths that tie, the later is left out, though it needs fewer classes"
    with scenarios {
  list = """
    mill Ash
    prices per m3
    product Spruce, Saw
    lengths 4 5 m
    trim 10 cm
    price 60 top from 10 cm under 20 cm lengths 4 m
    price 80 top from 20 cm under 30 cm lengths 4 m
    price 70 top from 10 cm under 30 cm lengths 5 m
    """
  inputs = Inputs {
    harvester: harvester_file(length_classes: 1),
    lists: [list],
    logs: spruce_logs([]),
  }

  in_empty_folder(() => { expect inputs.run() == success("tied_lengths") })
}
