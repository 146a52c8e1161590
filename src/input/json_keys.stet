// Works out where a JSON line may have each field's value.
import json
import ./headings { Name }
import ./layout { Field, Layout }

// One of the names under which a JSON line may have a field.
data JsonName {
  field: Field,
  is_given: Bool,
  flat: Name,
  path: List<Text>,  // If the name has a dot, these exact keys are tried before the flat one.
}

// A place where a JSON line may have a field's value, under one of the field's names. The path's
// keys lead there, from the outermost.
pub data Place { field: Field, name: Text, path: List<Text> }

// Matching keys is slow, and lines mostly repeat them, so this remembers what it has worked out.
pub type PlaceFinder {
  names: List<JsonName>,
  key_ids: Map<Text, Int?> = Map(),  // Each is a position in `keys`, if the key matches any name.
  keys: List<Text> = [],
  places: Map<List<Int>, List<Place>> = Map(),  // These are by the IDs of a line's keys.
}

pub fn PlaceFinder.new(layout: Layout) -> PlaceFinder {
  names = Field.all.flat_map(field => layout.names_for(field).map(name => JsonName {
    field,
    is_given: layout.columns.has(field),
    flat: Name(name),
    path: if name.has('.') { name.split('.').map(key => "{key}") } else { [] },
  }))

  PlaceFinder { names }
}

// Returns none for a key that matches no name, so that it plays no part in a line's places.
fn PlaceFinder.key_id(edit self, key: Str) -> Int? {
  if @key_ids.get(key) is some(id) { return id }
  name = Name(key)
  var id: Int? = none
  if @names.any(wanted => wanted.flat.matches(name)) {
    id = @keys.size
    @keys.push(key)
  }

  @key_ids[key] = id
  id
}

// Lists the places of a line with these members, in the order in which they're tried.
pub fn PlaceFinder.places_among(edit self, members: json.Members) -> edit List<Place> {
  var ids = List<Int>()
  for member in members {
    if @key_id(member.name) is some(id) { ids.push(id) }
  }

  @places.get_or_insert_by(ids, () => places_for(@names, ids.map(id => @keys[id])))
}

fn places_for(names: [JsonName], keys: [Text]) -> List<Place> {
  header = keys.map(key => Name(key))
  var places = List<Place>()
  for JsonName { field, is_given, flat, path } in names {
    name = flat.spelling
    if not path.is_empty() { places.push(Place { field, name, path }) }
    for at in headings.key_positions(header, flat, is_given) {
      places.push(Place { field, name, path: [keys[at]] })
    }
  }

  places
}
