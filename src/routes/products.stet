// Buyers record suppliers' products and their allergen lists.
import error
import json { Json }
import server/http { Request, Response, SignedIn }
import server/verbs { Verbs }
import /src/access
import /src/labels { Allergen, Label, LabelView }
import /src/names { Id, Name }
import /src/products { Product }
import /src/state { database }
import ./current
import ./pages { Paging }

pub fn add_routes(edit router: http.Router<Text>) {
  router.read("GET /products", list)
  router.write("PUT /products/:product", save)
  router.write("DELETE /products/:product", delete)
}

data Listed is Json { id: Text, name: Text, supplier: Text, label: LabelView }
data Products is Json { products: List<Listed>, next: Text? }

fn list(caller: SignedIn<Text>, request: Request, paging: Paging) -> Products {
  database.read(request, state => {
    access.permit(state, caller.id, :look)
    page = state.products.all().page(paging.from, paging.limit, (id, product) => {
      Listed { id, name: product.name, supplier: product.supplier, label: product.label.view() }
    })

    Products { products: page.items, next: page.next }
  })
}

// `contains` has no default, so that "free of everything" always has to be said outright.
data Declaration is Json { contains: List<Allergen>, may_contain: List<Allergen> = [] }
data NewProduct is Json { name: Name, supplier: Name, allergens: Declaration? }

fn NewProduct.label(self) -> Label {
  claim if @allergens is none {
    every allergen: Allergen { result.risk(allergen) is :unknown }
  }

  claim if @allergens is some(list) {
    every allergen: Allergen {
      (result.risk(allergen) is :contains) == list.contains.has(allergen)
        and (result.risk(allergen) is :free)
          == not (list.contains.has(allergen) or list.may_contain.has(allergen))
        and result.risk(allergen) is not :unknown
    }
  }

  declared = @allergens else return Label.unknown()
  Label.declared(declared.contains, declared.may_contain)
}

fn save(caller: SignedIn<Text>, request: Request, product: Id, body: NewProduct) -> Response {
  current.write(request, caller, (state, tx) => {
    access.permit(state, tx.user_id, :buy)
    state.products.put(product, Product {
      name: body.name,
      supplier: body.supplier,
      label: body.label(),
    })

    http.empty(204)
  })
}

// `State.rules` refuses this while the product is bought.
fn delete(caller: SignedIn<Text>, request: Request, product: Id) -> Response {
  current.write(request, caller, (state, tx) => {
    access.permit(state, tx.user_id, :buy)
    _ = error.found(state.products.get(product))
    state.products.remove(product)
    http.empty(204)
  })
}
