import server/scenarios { served_routes }
import ./scenes { with_server }

test "the proofs cover every GET that reads a table" with scenarios {
  with_server(() => {
    served = served_routes().filter(((method, _)) => method == "GET").map(((_, path)) => path)
    expect served.sorted() == (Get.all.map(get => Text(get.path)) + ["/bands", "/healthz"]).sorted()
  })
}
