// What the page says about each house.
import ../rules/houses { House }

pub table brief(house: House) -> Str {
  :cottage   => "Six identical wires run from cellar to attic, and nobody labeled them. Find out which number is which letter, in as few climbs as you can."
  :townhouse => "Now for the real thing: fifteen identical wires. It takes no more climbs than the cottage did."
  :bakery    => "Every bundle needs a clamp to hold it, and the baker has just two clamps on each floor."
  :inn       => "The innkeeper's iron is so feeble that it only joins two ends. Every bundle will be the same size."
  :school    => "One wire is broken inside the wall, so it never buzzes. Tag its ends too. Each floor has two clamps, so it holds two bundles."
  :mill      => "The rats have chewed through one wire, and each floor has a single clamp. One bundle at a time, then."
  :manor     => "One wire is broken, and you may solder as you please. But her ladyship dislikes footsteps on the stairs."
}
