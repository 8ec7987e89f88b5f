// Words that float up for a moment when something happens.
import ./news
import ./svg { Sign }
import ./events { Event }
import ./gaze { Seat }
import ./geometry { Point }
import ./items { Item }
import ./room

pub view Remarks() {
  for latest in news.recent { <Remark event={latest.event}/> }
}

view Remark(event: Event) {
  match event {
    :asked(seat, item) => <g class="asking"><Words at={over(seat)} text={phrase(seat, item)}/></g>
    :served(seat, pence) => <g class="thanks"><Words at={over(seat)} text="+{pence}p"/></g>
    :withdrew(seat) => <g class="loss"><Words at={over(seat)} text="Oh, never mind."/></g>
    :reassured(seat) => <g class="relief"><Words at={over(seat)} text="There you are ♥"/></g>
    :declined(number) => <g class="declining">
      <Words at={room.table_center(number)} text="No, thank you"/>
    </g>
    :took_bite => <g class="thanks"><Words at={room.supper_seat} text="Mm!"/></g>
    :lost_bite => <g class="loss"><Words at={room.supper_seat} text="Mmf!"/></g>
    :picked_up(_) => {}
  }
}

view Words(at: Point, text: Str) {
  <Sign at={at}><text class="remark">{text}</text></Sign>
}

// A diner's words go over their table, where they don't hide the bubble behind their chair.
fn over(seat: Seat) -> Point { room.table_center(seat.table_number) }

fn phrase(seat: Seat, item: Item) -> Text {
  match seat.guest.temper {
    :easygoing => "Ooh, any {item.name}?"
    :reader => "Ah. Some {item.name}, I think."
    :smitten => "{item.label} for my darling!"
    :fussy => "Waiter! {item.label}!"
    :child => "I want {item.name}!"
    :critic => "One expects {item.name}."
  }
}
