// The line's compensation tables.
import json { Json }
import ./journey { Name }

pub data Policy is Json {
  // By the port at one end and then the other. One entry serves both ways, unless both are listed.
  roads: Map<Text, Map<Text, Road>> = Map(),
}

pub data Road is Json { km: u32, minutes: u32 }

// Something that an award depends on, and that the tables don't have.
pub type NotInPolicy = road(from_port: Name, to_port: Name)

pub NotInPolicy is Shown {
  fn text(self) -> Text {
    match self {
      :road(from_port, to_port) => "the policy has no road between {from_port} and {to_port}"
    }
  }
}

pub fn Policy.road(self, from_port: Name, to_port: Name) -> Road {
  if from_port == to_port { return Road { km: 0, minutes: 0 } }
  if @roads.get(from_port) is some(onward) and onward.get(to_port) is some(road) { return road }
  if @roads.get(to_port) is some(back) and back.get(from_port) is some(road) { return road }
  fail NotInPolicy.road(from_port, to_port)
}
