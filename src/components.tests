// The sensor belongs to both the brakes and the controls.
fn sample() -> Components {
  Components {
    list: [
      Component { name: "train", assemblies: [] },
      Component { name: "controls", assemblies: [] },
      Component { name: "seat", assemblies: [0] },
      Component { name: "brakes", assemblies: [0] },
      Component { name: "pad", assemblies: [3] },
      Component { name: "sensor", assemblies: [3, 1] },
    ],
  }
}

fn names(flags: [Bool]) -> Text {
  var flagged = List<Text>()
  for at, component in sample().list {
    if flags[at] { flagged.push(component.name) }
  }

  flagged.join(" ")
}

test "an assembly includes what's inside it at any depth" {
  expect names(sample().within([0])) == "train seat brakes pad sensor"
  expect names(sample().within([1, 4])) == "controls pad sensor"
  expect names(sample().within([])) == ""
}

test "a part overlaps the assemblies around it, but not its neighbors" {
  expect names(sample().overlapping([4])) == "train brakes pad"
}

test "assemblies that share a part overlap" {
  expect names(sample().overlapping([1])) == "train controls brakes sensor"
}
