// What staff did to one keeper's folders, in one change. It's saved as a job until it's mailed.
import json { Json }
import ../share/person { Person }
import ./letter
import ./outline { Outline }

pub data Overruling {
  keeper: Text,  // Their address.
  staff: Text,   // Only a name, as on a trail.
  lead: Text,
  count: Int,
  largest: List<Text>,  // The mail's lines.

  // These two are only for unmailed.stet, which says why they have defaults.
  keeper_name: Text = "",
  folder_ids: List<Text> = [],
}

pub Overruling is Json { is_saved = true }

pub fn Overruling.new(keeper: Person, staff: Person, lead: Person, kept: [Outline]) -> Overruling {
  Overruling {
    keeper: "{keeper.email}",
    staff: staff.name,
    lead: "{lead.name} ({lead.email})",
    count: kept.size,
    largest: letter.name_largest(kept),
    keeper_name: keeper.name,
    folder_ids: kept.map(folder => folder.id),
  }
}
