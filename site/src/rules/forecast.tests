test "the first forecast runs to the far side of the first sunset" {
  outlooks = forecast(Colony())
  expect outlooks.size == 42

  // In year 10 the fields make 405 kW and the homes draw 220, so 60 miners work mines at 90%.
  expect outlooks[9] == Outlook { year: 10, coldest: :gertrude, warmth: 100, yearly_income: 1728 }
  expect outlooks[41] == Outlook { year: 42, coldest: :gertrude, warmth: 0, yearly_income: 0 }
}

test "a cold destination is forecast before anyone reaches it" {
  var colony = Colony()
  colony.carry_out(:build(:habitat, :calphurnia))
  colony.carry_out(:move(:gertrude, :calphurnia, 5))
  expect forecast(colony)[0] is Outlook { year: 1, coldest: :calphurnia, warmth: 0, .. }
}
