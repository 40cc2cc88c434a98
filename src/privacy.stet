// The check that every printout has to pass. A private owner's own line never has their name, so
// this looks for it in the other text, such as a title.
import ./catalog { Party, PartyId }
import ./names { Name, Phrase }
import ./printouts { Kind }
import ./register { Register }

// One of a printout's private owners, and the parts of their name that are elsewhere in it.
pub data Clue { owner: Text, parts: List<Text> }

// The whole name of a private party is in some text that would be printed.
pub data WouldName { name: Text, kind: Kind }

pub fn WouldName.message(self) -> Text {
  places = match @kind {
    :history => "this work's caption or of another owner's name"
    :list => "this reservation's name, of a work's caption or of a lender's name"
  }

  "{@name} has asked for privacy, but that name is part of {places}."
}

// Fails if `printed` has any private party's whole name. Otherwise it returns the clues to the
// printout's own `owners`, in their order. One who is given twice counts once.
pub fn check(register: Register, kind: Kind, owners: [PartyId], printed: [Phrase]) -> List<Clue> {
  claim fails == register.parties.any(party => party.is_private and is_named(party, printed))
  claim if succeeds {
    result.is_empty() == every id in owners {
      if register.party(id).is_private {
        names.telling_parts(register.party(id).name, printed).is_empty()
      }
    }
  }

  for party in register.parties {
    if party.is_private and is_named(party, printed) { fail WouldName { name: party.name, kind } }
  }

  private_ones(register, owners).filter_map(id => clue_to(register.party(id), printed))
}

pub fn is_named(party: Party, printed: [Phrase]) -> Bool {
  name = Name(party.name)
  printed.any(phrase => phrase.names(name))
}

fn private_ones(register: Register, owners: [PartyId]) -> List<PartyId> {
  claim every id: PartyId {
    result.has(id) == (owners.has(id) and register.party(id).is_private)
  }

  Set.of(owners).keys().filter(id => register.party(id).is_private)
}

fn clue_to(owner: Party, printed: [Phrase]) -> Clue? {
  parts = names.telling_parts(owner.name, printed)
  if parts.is_empty() { none } else { Clue { owner: owner.name, parts } }
}
