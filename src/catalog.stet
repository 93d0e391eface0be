// The stores and products that prices are posted for. Contributors add them as they find them, and
// none is ever removed: one that vanishes just stops getting prices.
import error
import json { Json }
import server/http { Anyone, Request, Response }
import server/verbs { Verbs }
import ./access { Contributor }
import ./names { Name, Slug }
import ./paging { Page, Wanted }
import ./quotes { Measure }
import ./state { database, Product, Store }

pub fn add_routes(edit router: http.Router<Text>) {
  router.read("GET /cities/:city/stores", list_stores)
  router.write("PUT /cities/:city/stores/:id", save_store)
  router.read("GET /products", list_products)
  router.write("PUT /products/:id", save_product)
}

data StoreReply is Json { id: Text, name: Text }

fn list_stores(_: Anyone, request: Request, city: Slug, wanted: Wanted) -> Page<StoreReply> {
  database.read(request, state => {
    _ = error.found(state.cities.get(city))
    rows = state.stores.all().under(city)
    Page.of(rows.page(wanted.from, wanted.limit, ((_, id), row) => StoreReply {
      id,
      name: row.name,
    }))
  })
}

data StoreForm is Json { name: Name }

fn save_store(
  by: Contributor,
  request: Request,
  city: Slug,
  id: Slug,
  form: StoreForm,
) -> Response {
  database.write(request, by.caller, (state, tx) => {
    access.permit(tx, :contributor)
    _ = error.found(state.cities.get(city))
    if state.stores.get((city, id)) is some(known) and known.name != form.name {
      access.permit_renaming(tx)
    }

    state.stores.put((city, id), Store { name: form.name })
    http.json_of(200, StoreReply { id, name: form.name })
  })
}

data ProductReply is Json { id: Text, name: Text, category: Text, measure: Measure }

fn product_reply(id: Str, product: Product) -> ProductReply {
  ProductReply { id, name: product.name, category: product.category, measure: product.measure }
}

fn list_products(_: Anyone, request: Request, wanted: Wanted) -> Page<ProductReply> {
  database.read(request, state => {
    rows = state.products.all()
    Page.of(rows.page(wanted.from, wanted.limit, (id, product) => product_reply(id, product)))
  })
}

data ProductForm is Json { name: Name, category: Slug, measure: Measure }

fn save_product(by: Contributor, request: Request, id: Slug, form: ProductForm) -> Response {
  product = Product { name: form.name, category: form.category, measure: form.measure }
  database.write(request, by.caller, (state, tx) => {
    access.permit(tx, :contributor)
    if state.products.get(id) is some(known) {
      if not known.is_comparable_with(product) {
        fail error.conflict("a product's category and measure can't change", code: "product_fixed")
      }

      if known.name != product.name { access.permit_renaming(tx) }
    } else {
      _ = error.check_field("category", state.weights.get(product.category), "isn't in the basket")
    }

    state.products.put(id, product)
    http.json_of(200, product_reply(id, product))
  })
}
