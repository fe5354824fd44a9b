expect file_name("Poäng chair-2.0", :forecast) == "Poäng chair-2.0.out"
expect file_name("../etc/passwd", :forecast) == "%2E.%2Fetc%2Fpasswd.out"
expect file_name("-50%\n", :forecast) == "%2D50%25%0A.out"
expect file_name(['P', 0xe4], :forecast) == "P%E4.out"
expect file_name("a/b", :failure) == "a%2Fb.err"

test "long products that differ only at the end get different names, which fit" {
  start = each("x", "/", "ä").repeat(300)
  expect file_name("{start}1", :forecast) != file_name("{start}2", :forecast)
  expect file_name("{start}1", :forecast).size <= 255
}

test "a name is one visible file's, and says which product it's for" (product: List<u8>) {
  if product.is_empty() { return }  // A file with an empty product is refused.
  name = file_name(product, :forecast)
  expect file_name(product, :failure) == name.trim_suffix(".out") + ".err"
  expect not name.has('/') and not name.has(0) and not name.starts_with(".") and name.size <= 255
  if not name.has('~') {
    expect name.trim_suffix(".out").bytes.percent_decode() == product
  }
}
