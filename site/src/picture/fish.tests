test "the shoal over the slope climbs out of a slide's way" {
  set_time_limit(2m)
  depths = [false, true].map(is_poked => {
    var sea = Sea(1)
    var shoal = hatch(sea).filter(fish => fish.shoal == 0)
    if is_poked { sea.poke(34.0) }
    for _ in 0..240 {
      sea.step()
      for edit fish in shoal { fish.swim(sea, 1.0 / 30.0) }
    }

    shoal.sum(fish => fish.at.y.to_int_clamped()) / shoal.size
  })

  expect depths[1] < depths[0] - 5
}
