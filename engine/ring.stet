// A queue in a fixed number of slots, which never touches the heap once it's made.

pub type Ring<T: Plain> { slots: List<T>, start: Size, pub readonly size: Size }
  where start < slots.size and size <= slots.size

// The items, oldest first.
pub spec fn Ring.items(self) -> [T] {
  claim result.size == @size
  claim every position in 0..@size {
    slot = @start + position
    identical(result[position], @slots[if slot < @slots.size { slot } else { slot - @slots.size }])
  }

  (@slots[@start..] + @slots[..@start])[..@size]
}

// `filler` is what the slots hold before their first use. If it's all zeros, the memory is only
// reserved, and `push` pays for a page fault each time that it reaches a new page.
pub fn Ring.new(capacity: Int, filler: T) -> Ring<T> {
  require capacity >= 1
  claim result.size == 0 and result.capacity() == capacity

  Ring { slots: List.filled(capacity, filler), start: 0, size: 0 }
}

pub fn Ring.capacity(self) -> Size { @slots.size }

// Position 0 is the oldest item.
pub fn Ring.at(self, position: Int) -> T {
  require 0 <= position < @size
  claim identical(result, @items()[position])

  @slots[@slot_of(position)]
}

pub fn Ring.push(edit self, item: T) {
  require @size < @capacity()
  claim identical(@items(), (old self).items() + [item]) and @capacity() == old @capacity()

  @slots[@slot_of(@size)] = item
  @size += 1
}

pub fn Ring.drop_oldest(edit self, count: Int) {
  require 0 <= count <= @size
  claim identical(@items(), (old self).items()[count..]) and @capacity() == old @capacity()

  @start = @slot_of(count)
  @size -= count
}

pub fn Ring.drop_newest(edit self, count: Int) {
  require 0 <= count <= @size
  claim identical(@items(), (old self).items()[..old @size - count])
    and @capacity() == old @capacity()

  @size -= count
}

// This subtracts, since `%` would cost a division.
pub fn Ring.slot_of(self, position: Size) -> Size {
  require position <= @slots.size

  slot = @start + position
  if slot < @slots.size { slot } else { slot - @slots.size }
}
