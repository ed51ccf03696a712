// Reads which variables are nonnegative, from the lists after --nonneg, such as "a, b" or "all".

pub data UnknownName { name: Text }

pub spec fn includes(list: Str, name: Str) -> Bool {
  any item in list.parts(',') { item.trim() == "all" or item.trim() == name }
}

// These variables are just the ones that the lists include.
pub spec fn are_stated(variables: [Size], lists: [Text], names: [Text]) -> Bool {
  (every variable in variables { variable < names.size }) and every variable, name in names {
    variables.has(variable) == any list in lists { includes(list, name) }
  }
}

pub fn read(lists: [Text], names: [Text]) -> List<Size> {
  claim if succeeds { are_stated(result, lists, names) }

  for list in lists {
    for item in list.split(',') {
      name = item.trim()
      if name != "all" and not names.has(name) { fail UnknownName { name } }
    }
  }

  List<Size>
    .filled_by(names.size, variable => variable)
    .filter(variable => is_listed(names[variable], lists))
}

fn is_listed(name: Str, lists: [Text]) -> Bool {
  claim result == any list in lists { includes(list, name) }

  lists.any(list => list.split(',').any(item => item.trim() == "all" or item.trim() == name))
}
