// Index coding for map tiles: one broadcast, the XOR of several tiles, mends a different gap in
// each of many vehicles, since each can cancel the tiles that it already holds.

pub module

import ./center/line
import ./center/plan
import ./center/planner
import ./radio/ack
import ./radio/frame
import ./radio/ids
import ./radio/parts
import ./vehicle/receiver

pub type Tile = ids.Tile
pub type Vehicle = ids.Vehicle
pub type Count = ids.Count
pub type Edition = ids.Edition

// The center's side.
pub type Planner = planner.Planner
pub type Urgency = line.Urgency
pub type ByteLimit = plan.ByteLimit
pub type Plan = plan.Plan
pub type Repair = plan.Repair
pub type Receipt = planner.Receipt
pub type AckError = planner.AckError

// A vehicle's side.
pub type Receiver = receiver.Receiver
pub type Update = receiver.Update
pub type PacketError = receiver.PacketError

// What goes over the air.
pub type Ack = ack.Ack
pub type Part = parts.Part
pub type FrameError = frame.FrameError
