// Finds members by name, for a combobox.
import text_search
import widgets/combobox { Option }
import ../../src/account { Member }

const most_options = 50

pub fn options(members: [Member], search: Str) -> List<Option> {
  var found = members.filter(member => text_search.contains(member.name, search))
  found.truncate(most_options)
  found.map(member => Option { value: member.id, label: member.name })
}
