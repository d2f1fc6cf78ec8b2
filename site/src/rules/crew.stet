// The headcount as the production sends it, and the parties that it comes apart into.
import ./diets { Need }

pub type Headcount = Int where 1 <= it <= 999, "Enter a whole number from 1 to 999."

// Some of a group, who have more needs than the rest: "two of whom also avoid gluten".
pub data Subgroup { count: Headcount, also: List<Need> }

pub data Group {
  key id: Int,
  name: Text,
  count: Headcount,
  needs: List<Need> = [],
  of_whom: List<Subgroup> = [],
  eats_last: Bool = false,
  // The id of the dish to box for them, or none for anything.
  choice: Int? = none,
} where of_whom.sum(subgroup => subgroup.count) <= count

// People of one group who all have the same needs.
pub data Party { group_id: Int, name: Text, count: Size, needs: List<Need>, eats_last: Bool }

fn Group.party(self, count: Size, also: [Need]) -> Party {
  Party {
    group_id: @id,
    name: @name,
    count,
    needs: diets.combined(@needs, also),
    eats_last: @eats_last,
  }
}

// Twelve vegetarians, two of whom also avoid gluten, are a party of ten and a party of two.
pub fn Group.parties(self) -> List<Party> {
  claim result.sum(party => party.count) == @count
  claim every party in result {
    party.count > 0 and party.eats_last == @eats_last and diets.suits(party.needs, @needs)
  }

  // The hold-back labels are printed from these.
  claim every party in result { party.group_id == @id and party.name == @name }

  // A need that's ticked for both the group and a line doesn't move that party up the queue.
  claim every party in result { diets.has_no_repeats(party.needs) }

  // The subgroups come last, after one party for any others. No need is lost, and none is made up.
  claim @of_whom.size <= result.size <= @of_whom.size + 1
  claim if result.size > @of_whom.size { needs_just(result[0], @needs, []) }
  claim every at, subgroup in @of_whom {
    party = result[result.size - @of_whom.size + at]
    party.count == subgroup.count and needs_just(party, @needs, subgroup.also)
  }

  subgroups = @of_whom.map(subgroup => @party(subgroup.count, subgroup.also))
  rest = @count - @of_whom.sum(subgroup => subgroup.count)
  if rest == 0 { subgroups } else { [@party(rest, [])] + subgroups }
}

spec fn needs_just(party: Party, shared: [Need], own: [Need]) -> Bool {
  every need: Need { party.needs.has(need) == (shared.has(need) or own.has(need)) }
}

pub fn parties_of(groups: [Group]) -> List<Party> {
  claim every party in result {
    any group in groups { group.parties().has(party) }
  }

  claim every group in groups {
    every party in group.parties() { result.has(party) }
  }

  claim result.sum(party => party.count) == groups.sum(group => group.count)

  groups.flat_map(group => group.parties())
}
