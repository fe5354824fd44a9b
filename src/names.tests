expect result_name("Poäng chair-2.0") == "Poäng chair-2.0.out"
expect result_name("../etc/passwd") == "%2E.%2Fetc%2Fpasswd.out"
expect result_name("-50%\n") == "%2D50%25%0A.out"
expect result_name(['P', 0xe4]) == "P%E4.out"

test "long products that differ only at the end get different names, which fit" {
  start = each("x", "/", "ä").repeat(300)
  expect result_name("{start}1") != result_name("{start}2")
  expect result_name("{start}1").size <= 255
}

test "a name is one visible file's, and says which product it's for" (product: List<u8>) {
  if product.is_empty() { return }  // A file with an empty product is refused.
  name = result_name(product)
  expect not name.has('/') and not name.has(0) and not name.starts_with(".") and name.size <= 255
  if not name.has('~') {
    expect name.trim_suffix(".out").bytes.percent_decode() == product
  }
}
