// What the page says about each house.
import ../rules/houses { House }

pub table brief(house: House) -> Str {
  :cottage   => "Six identical wires run from cellar to attic, and nobody labeled them. Find out which number is which letter, in as few climbs as you can."
  :townhouse => "Now for the real thing: fifteen identical wires. It takes no more climbs than the cottage did."
  :bakery    => "Every bundle needs a clamp to hold it, and the baker has just two clamps on each floor."
  :inn       => "The innkeeper's iron is so feeble that it only joins two ends. Every bundle will be the same size."
  :school    => "One wire is broken inside the wall, so it never buzzes. Tag its ends too. Each floor has two clamps, so it holds two bundles."
  :mill      => "The rats have chewed through one wire, and each floor has a single clamp. One bundle at a time, then."
  :manor     => "One wire is broken, and you may solder as you please. But her ladyship dislikes footsteps on the stairs."
}

// Each hint gives away more than the one before. The cottage has a coach instead.
pub fn hints(house: House) -> List<Text> {
  match house {
    :cottage => []
    :townhouse => [
      "1 + 2 + 3 + 4 + 5 = 15.",
      "In the attic, bundle one end from each of the five groups. Then one from each of the four that are left, and so on.",
    ]
    :bakery => [
      "Loose ends need no clamp, so each trip sorts the wires into three piles. Three trips can make 3 × 3 × 3 different sets of marks.",
      "Start with bundles of 4 and 6. On each visit, spread the ends that have the same marks evenly over the three piles. Keep the two bundles different in size.",
    ]
    :inn => [
      "Seven pairs leave one end loose, and you'll know that one upstairs.",
      "In the attic, solder the silent end to one end of a pair, that pair's other end to the next pair, and so on. Then go down and follow the chain in your notebook.",
    ]
    :school => [
      "A bundle that's heard one short has the broken wire in it. Give each bundle at least three ends, and make them differ by two or more, so that you still know which is which.",
      "Start with 4 and 6, and go on as in the bakery. If your attic bundles come out equal, move an end from one to the other.",
      "The broken wire is always heard as a 1, even when its far end is in a bundle. So on the last trip, spread each set whose first mark is 1 over the two bundles, and leave only a third end loose.",
    ]
    :mill => [
      "Each trip asks every wire one question: in the bundle, or not? Four answers make 16 patterns.",
      "On every visit, bundle half of each set of ends with the same marks, rounding up. The broken wire is always heard as a 1, even when its far end is in the bundle.",
    ]
    :manor => [
      "If every end is in a bundle of three or more, only the broken wire is silent.",
      "Start with 3, 4, 4 and 4. Upstairs, make bundles that each take one end from a different mix of groups. Leave the silent end out.",
      "No two groups should reach the same sizes of bundle, or you may not know which is which. A group of four may leave one end loose, but in a smaller group that could be mistaken for the broken wire.",
    ]
  }
}
