// What the report says of preferred lengths, when each grid is chosen alone.
import server/scenarios
import ../main { Inputs, harvester_file, in_empty_folder, spruce_logs, success }

const ash = """
  mill Ash
  prices per m3
  product Spruce, Saw
  lengths 4.3 5.5 m
  trim 10 cm
  prefer 5.5 m
  price 55 top from 14 cm under 20 cm lengths 4.3 m
  price 70 top from 20 cm under 40 cm lengths 4.3 m
  price 80 top from 30 cm under 40 cm lengths 5.5 m
  """

test "the report says what a preference costs, if anything" with scenarios {
  logs = spruce_logs([(445, 180), (445, 250)])
  in_empty_folder(() => {
    results = [1, 2, 3].map(classes => {
      Inputs { harvester: harvester_file(diameter_classes: classes), lists: [ash], logs }.run()
    })

    expect results.all(result => result.exit_code == 0)
    expect results[0] == success("preference_alone")
    expect results[1].stdout.contains("preferred lengths costs 3.17 of the 3.17 lost.\n")
    expect not results[2].stdout.contains("Notes")
  })
}

const two_products = """
  mill Ash
  prices per m3
  lengths 3.7 4.3 6.7 m
  trim 10 cm
  prefer 3.7 6.7 m
  product Pine, Saw
  price 65 top from 14 cm under 40 cm
  product Spruce, Saw
  price 60 top from 14 cm under 40 cm
  price 70 top from 20 cm under 40 cm
  """

const spruce_notes = """
  Notes
    - The mill prefers 6.7 m, which this grid leaves out.
    - Keeping the mill's preferred lengths costs 2.68 of the 2.68 lost.
    - Where 'price 70 top from 20 cm under 40 cm' overlaps 'price 60 top from 14 cm under 40 cm', the lower price is used.
  """

test "a cost is noted under its own product, after the preferences that are left out"
    with scenarios {
  inputs = Inputs {
    harvester: harvester_file(length_classes: 1, diameter_classes: 1),
    lists: [two_products],
    logs: spruce_logs([(445, 180), (445, 250)]) + "Pine,385,220\n",
  }

  in_empty_folder(() => {
    result = inputs.run()
    expect result.exit_code == 0
    expect result.stdout.split_text("\n\n").filter(part => part.starts_with("Notes"))
      == ["Notes\n  - The mill prefers 6.7 m, which this grid leaves out.", spruce_notes]
  })
}
