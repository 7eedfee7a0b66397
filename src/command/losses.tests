// The reasons that the report gives for what a grid loses.
import server/scenarios
import ../main { Inputs, harvester_file, in_empty_folder, spruce_list, spruce_logs, success }

test "a premium that the cell carries isn't blamed for a deduction" with scenarios {
  inputs = Inputs {
    harvester: harvester_file(diameter_classes: 1),
    lists: ["{spruce_list("Ash", "4 m")}\npremium 9 top from 25 cm\ndeduct 20 top from 32 cm"],
    logs: spruce_logs([(412, 200), (412, 300), (412, 350)]),
  }

  in_empty_folder(() => { expect inputs.run() == success("carried_premium") })
}
