import ../dragons/clutch { Dragon }

test "a seam's twin is on the other side, unless it runs along the middle or across it" {
  (dragon, number, twin): (Dragon, Size, Size) = each(
    (:pip, 45, 50),
    (:pip, 8, 23),
    (:pip, 4, 6),
    (:pip, 3, 3),
    (:pip, 10, 10),
    (:juniper, 91, 95),
    (:thistle, 134, 130),
  )
  expect twin_of(dragon.body().mesh, number) == twin
}

test "every seam has a twin, whose twin it is, and is its own just when it's centered" {
  mesh = each(Dragon.all).body().mesh
  for number, seam in mesh.seams {
    twin = twin_of(mesh, number)
    expect twin_of(mesh, twin) == number
    expect (twin == number) == (mesh.corners[seam.from].z + mesh.corners[seam.to].z == 0.0)
  }
}
