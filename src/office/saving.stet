// Saves an office, and reads one back.

part of office

// This isn't public, so that every office that's read goes through from_json's checks.
Office is Json { omits_defaults = true }

// Everything that's needed to carry on later, from `Office.from_json`.
pub fn Office.to_json(self) -> Text { json.encode(self) }

// Reads what `to_json` wrote.
pub fn Office.from_json(saved: [u8]) -> Office fails Refusal {
  office = json.decode_saved<Office>(saved) catch e { fail :unreadable("{e}") }
  if office.rounds_drawn > register.max_saved_count {
    fail :unreadable("it has more rounds than any office could have drawn")
  }

  for name, since in office.resting_since {
    if since >= office.rounds_drawn {
      fail :unreadable("survey {name} sat out a round that hasn't been drawn")
    }
  }

  for id, member in office.register.members {
    if member.fault_in_history(office.rounds_drawn, office.resting_since) is some(fault) {
      fail :unreadable("member {id} has {fault}")
    }
  }

  office
}
