const slot_7 = SlotSetup { slot: 7, feeder: "F-100", part: "R10K", alternates: ["R10K-B"] }
const in_place = Identity { feeder: "F-100", slot: 7 }

fn reel_of(part: PartNumber) -> Reel { Reel { part, id: "REEL-1", quantity: 5000 } }

test "a release names the slot, the feeder and the reel that matched" {
  reel = reel_of(each<PartNumber>("R10K", "R10K-B"))
  release = issue(slot_7, in_place, reel)
  expect release.slot() == 7 and release.feeder() == "F-100" and release.reel() == reel
}

test "any one mismatch is enough to withhold a release" {
  expect issue(slot_7, Identity { ..in_place, slot: 8 }, reel_of("R10K")) fails :wrong_slot(8)
  expect issue(
    slot_7,
    Identity { ..in_place, feeder: "F-200" },
    reel_of("R10K"),
  ) fails :wrong_feeder("F-100", "F-200")
  expect issue(slot_7, in_place, reel_of("R22K")) fails :wrong_part("R10K", "R22K")
}
