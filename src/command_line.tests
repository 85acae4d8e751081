test "a list of delays is read back, with or without spaces" (delays: Delays) {
  list = DelayList { delays }
  expect DelayList.read(list.text()) == list
  expect DelayList.read(list.text().replace(",", " , ")) == list
}
