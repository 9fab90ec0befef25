// What the worked examples share, for a registry whose owners, keys and values are all texts.
import withdrawable { Entry, Registry }

pub type Menu = Registry<Text, Text, Text>

pub fn entry(key: Str, value: Str, priority: Int = 0) -> Entry<Text, Text> {
  Entry { key, value, priority }
}

pub fn exclusive(key: Str, value: Str) -> Entry<Text, Text> {
  Entry { key, value, is_exclusive: true }
}

pub fn entries(keys: [Str], value: Str) -> List<Entry<Text, Text>> {
  keys.map(key => entry(key, value))
}

// Two Sets are `==` in any order, so tests compare this List.
pub fn listed(menu: Menu) -> List<Text> { menu.visible_keys().keys() }

pub fn hidden_owners(menu: Menu, key: Str) -> List<Text> {
  menu.hidden(key).map(rival => rival.owner)
}
