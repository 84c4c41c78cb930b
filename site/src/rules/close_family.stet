// A guest's parents, spouses, siblings and children, straight from the records.
import ./family { Family, Id }
import ./reunion { Reunion }
import ./terms { blood_term, spouse_term }

// A family is listed in this order.
pub type Kind = parent | spouse | sibling | child

pub data Member { key id: Id, kind: Kind }

fn is_member(family: Family, of: Id, other: Id, kind: Kind) -> Bool {
  match kind {
    :parent => family.is_parent(other, of)
    :spouse => family.spouses[of].has(other)
    :sibling => other != of and share_a_parent(family, of, other)
    :child => family.is_parent(of, other)
  }
}

fn share_a_parent(family: Family, one: Id, other: Id) -> Bool {
  claim result == any parent: Id {
    family.is_parent(parent, one) and family.is_parent(parent, other)
  }

  parents = family.people[one].parents else return false
  family.is_parent(parents.mother, other) or family.is_parent(parents.father, other)
}

// Those of one kind are in the order of their seats.
pub fn members(reunion: Reunion, of: Id) -> List<Member> {
  require of < reunion.size()
  claim every id in 0..reunion.size() {
    result.has(Member { id, kind: :parent }) == reunion.family.is_parent(id, of)
      and result.has(Member { id, kind: :spouse }) == reunion.family.spouses[of].has(id)
      and result.has(Member { id, kind: :sibling })
        == (id != of and share_a_parent(reunion.family, of, id))
      and result.has(Member { id, kind: :child }) == reunion.family.is_parent(of, id)
  }

  Kind.all.flat_map(kind => members_of_kind(reunion, of, kind))
}

fn members_of_kind(reunion: Reunion, of: Id, kind: Kind) -> List<Member> {
  reunion.seating.guest_at
    .filter(id => is_member(reunion.family, of, id, kind))
    .map(id => Member { id, kind })
}

pub fn Member.term(self, family: Family, of: Id) -> Text {
  person = family.people[@id]
  match @kind {
    :parent => blood_term(1, 0, false, person.sex)
    :spouse => spouse_term(family, of, @id)
    :sibling => blood_term(1, 1, person.parents != family.people[of].parents, person.sex)
    :child => blood_term(0, 1, false, person.sex)
  }
}
