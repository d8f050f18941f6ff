test "wheat takes two nutrients, and leaves a weed and two mice" {
  expect Soil(7, 3).after_year_of(:wheat) == Soil(5, 4, [:wheat, :wheat])
}

test "clover adds three nutrients, and starves one of each other pest" {
  soil = Soil(2, 1, [:wheat, :wheat, :beans])
  expect soil.after_year_of(:clover) == Soil(5, 1, [:wheat, :clover, :clover])
}

test "a removal takes as many as there are" {
  expect Soil(2, 0).after_year_of(:pumpkins).count(:nutrient) == 0
  expect Soil(2, 1).after_year_of(:potatoes).count(:weed) == 0
}

test "a pest builds up while its crop is repeated, and dies away in a rotation" {
  var soil = Soil(9, 2), mice = List<Int>()
  for crop in [Crop.wheat, :wheat, :clover, :beans, :potatoes, :clover, :beans] {
    soil = soil.after_year_of(crop)
    mice.push(soil.count(:pest(:wheat)))
  }

  expect mice == [2, 4, 3, 2, 1, 0, 0]
}
