// What a survey asks for, and where its arcs are.

import ./circle { Position }
import ./ring { Target }

pub data Design {
  per_category: Target,
  exceptions: Map<Text, Target> = Map(),  // The categories that have a target of their own.
}

pub fn Design.target_in(self, category: Str) -> Target {
  @exceptions.get(category) else @per_category
}

pub data Survey { design: Design, start: Position }
