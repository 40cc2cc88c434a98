// Lemmas about what's printed.
part of printouts

// Whatever the private owners are called, the same history is printed.
pub proof fn private_names_leave_no_trace(
  parties: [Party],
  renamed: [Party],
  piece: Piece,
  today: Day,
) {
  require parties.size == renamed.size
  require every at, party in parties {
    if party.is_private { renamed[at].is_private } else { renamed[at] == party }
  }

  claim if credits(parties, piece, today) returns printed
      and credits(renamed, piece, today) returns printed_if_renamed {
    printed == printed_if_renamed
  }
}
