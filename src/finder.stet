// Finds products from part of a code or a name, for a clerk who doesn't know the code.
import ./names
import ./products { Product }
import ./shop { Shop }

// Returns the products whose codes begin with the text, the shortest first so that an exact match
// leads, and then those that have it in their names.
pub fn matches(store: Shop, text: Str) -> List<Product> {
  (code, name) = (text.trim().upper_ascii(), names.search_key(text))
  if name.is_empty() { return [] }
  by_code = store.products.filter(product => product.code.starts_with(code))
  by_name = store.products.filter(product => {
    not product.code.starts_with(code) and names.search_key(product.name).contains(name)
  })

  by_code.sorted_by(product => product.code.size) + by_name
}
