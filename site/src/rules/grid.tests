// The claims measure curves by these scales, and so can't notice a slip in one.
test "each scale goes up to the number that it's named for" {
  for quantity in QuantityScale.all {
    expect "to_{Axes { quantity }.units_at(squares)}" == quantity.name
  }

  for price in PriceScale.all {
    top = money.Currency.dollar.write(Axes { price }.price_at(squares))
    expect top.replace("$", "to_").replace(",", "") == price.name
  }
}
