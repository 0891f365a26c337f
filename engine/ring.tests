type Few = Int where 0 <= it <= 4
type Step = push(Int) | drop_oldest(Few) | drop_newest(Few)

test "a ring agrees with a plain list" (spare: Few, steps: List<Step>) {
  capacity = spare + 1
  var ring = Ring<Int>.new(capacity, -1), model = List<Int>()
  for step in steps {
    match step {
      :push(item) => if model.size < capacity {
        ring.push(item)
        model.push(item)
      }
      :drop_oldest(count) => if count <= model.size {
        ring.drop_oldest(count)
        model.remove_range(0, count)
      }
      :drop_newest(count) => if count <= model.size {
        ring.drop_newest(count)
        model.truncate(model.size - count)
      }
    }

    expect List.filled_by(ring.size, position => ring.at(position)) == model
    expect ring.capacity() == capacity
  }
}

test "a full ring goes around its slots" {
  var ring = Ring<Int>.new(3, -1)
  for item in 0..3 { ring.push(item) }
  for item in 3..10 {
    ring.drop_oldest(1)
    ring.push(item)
    expect [ring.at(0), ring.at(1), ring.at(2)] == [item - 2, item - 1, item]
  }
}
