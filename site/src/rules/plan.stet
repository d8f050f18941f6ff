// Which packet is to go in which field, before they're sown.
import ./calendar { FieldIndex, PacketIndex, field_count }

pub type Plan { packets: [PacketIndex?; field_count] }
  // A packet can only sow one field.
  claim every later in 0..field_count {
    every earlier in 0..later {
      @packets[later] is none or @packets[later] != @packets[earlier]
    }
  }

pub fn Plan.new() -> Plan { Plan { packets: [none; field_count] } }

pub fn Plan.packet_in(self, field: FieldIndex) -> PacketIndex? { @packets[field] }

pub fn Plan.field_of(self, packet: PacketIndex) -> FieldIndex? { @packets.find(packet) }

pub fn Plan.empty_fields(self) -> Int { @packets.count(packet => packet is none) }

// A packet that comes from another field trades places with the one that's here.
pub fn Plan.place(edit self, packet: PacketIndex, field: FieldIndex) {
  claim @packet_in(field) == packet
  claim every other in 0..field_count {
    @packet_in(other) == (old self).after_placing(packet, field, other)
  }

  if @field_of(packet) is some(from) { @packets[from] = @packets[field] }
  @packets[field] = packet
}

// The packet that `other` should have once this packet has been put in `field`.
pub spec fn Plan.after_placing(
  self,
  packet: PacketIndex,
  field: FieldIndex,
  other: FieldIndex,
) -> PacketIndex? {
  if other == field { return packet }
  if @packet_in(other) == packet { @packet_in(field) } else { @packet_in(other) }
}

pub fn Plan.take_back(edit self, field: FieldIndex) { @packets[field] = none }

test "a packet replaces the one in its field, or trades places with it" {
  var plan = Plan()
  plan.place(0, 0)
  plan.place(1, 1)
  plan.place(4, 0)
  expect plan.packets == [some(4), some(1), none, none]
  plan.place(1, 0)
  expect plan.packets == [some(1), some(4), none, none]
  plan.place(1, 3)
  expect plan.packets == [none, some(4), none, some(1)]
  plan.take_back(1)
  expect plan.empty_fields() == 3
}
