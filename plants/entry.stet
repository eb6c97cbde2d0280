// A record as a value, so that the same ones can be given to the package and to a model.

import lottrace { Records }

pub type Entry =
  | receive(Text)
  | mix(List<Text>, Text)
  | split(Text, List<Text>)
  | rework_as(Text, Text)
  | rework_into(Text, Text)
  | use(Use)
  | clean(Text, Moment)
  | finish(Text)

pub data Use { equipment: Text, lot: Text, start: Moment, end: Moment }

pub fn Entry.add_to(self, edit records: Records) {
  match self {
    :receive(lot) => records.receive(lot)
    :mix(inputs, batch) => records.mix(inputs, batch)
    :split(source, portions) => records.split(source, portions)
    :rework_as(source, lot) => records.rework_as(source, lot)
    :rework_into(source, batch) => records.rework_into(source, batch)
    :use(use) => records.use_equipment(use.equipment, use.lot, use.start, use.end)
    :clean(equipment, time) => records.clean(equipment, time)
    :finish(batch) => records.finish(batch)
  }
}
