fn after(first: PointerEvent, path: [(F64, F64)]) -> Gesture {
  var gesture = Gesture.press(first)
  for (client_x, client_y) in path { gesture.follow(PointerEvent { ..first, client_x, client_y }) }
  gesture
}

test "a pen has a mouse's leeway, and can scroll as a finger can" {
  pen = PointerEvent { pen: true }
  expect after(pen, [(0.0, 4.0)]) is :press(_)
  expect after(pen, [(0.0, 5.0), (90.0, 5.0)]) is :swipe
  expect after(pen, [(5.0, 0.0), (5.0, 90.0)]) is :drag(_)
  expect after(PointerEvent {}, [(0.0, 5.0)]) is :drag(_)
}

test "a gesture goes by the finger that began it, and by no other" {
  (own, other) = (PointerEvent { touch: true, id: 1 }, PointerEvent { touch: true, id: 2 })
  var gesture = Gesture.press(own)
  gesture.follow(PointerEvent { ..other, client_y: 50.0 })
  gesture.follow(PointerEvent { ..own, client_x: 50.0 })
  expect gesture is :drag(_) and gesture.is_by(own) and not gesture.is_by(other)
}
