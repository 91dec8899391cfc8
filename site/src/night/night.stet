// The screen for a night by the fire.
import ../art/fireside { Fireside }
import ../game
import ../rules/parts { Part }
import ../rules/saga { Saga }
import ../rules/shapes { Shape }
import ../rules/traps { assemble }
import ../words/phrases { capitalized, ordinal, the_parts }
import ./bench { Bench }
import ./ledger { Ledger }
import ./warning { Warning }
import ./ways { Ways }

pub view Night(saga: Saga) {
  var chosen: List<Part> = saga.tonight().last()?.trap.parts() else []
  var considered: Shape? = none
  live place = saga.camp().place
  live smoke = if @chosen.is_empty() { "nothing yet" } else { the_parts(@chosen) }

  // A link can begin the same road again on its first night, which keeps this view.
  task clear_bench {
    run while saga.visions.is_empty()

    @chosen = []
    @considered = none
  }

  <div class="night">
    <div class="camp">
      <div class="titled">
        <h2 tabindex="-1" autofocus>
          "The {ordinal(saga.night())} night " <small>{capitalized(@place.label)}</small>
        </h2>
        <Fireside
          rules={saga.rules}
          place={@place}
          parts={@chosen}
          is_sprung={saga.tonight().any(vision => assemble(@chosen) == vision.trap)}
          ashes={saga.tonight()}
          description="Loki looks into the smoke, and sees {@smoke}."
        />
      </div>
      if saga.rules == :nets {
        <Warning>
          <b>"The net waits at Franang’s Falls. "</b>
          "Your first trap there must be one, and the gods will find all of it."
        </Warning>
      }
      <Bench saga={saga} chosen={edit @chosen} on.imagine={game.play(:imagine(value))}/>
    </div>
    <div class="plans">
      <Ledger gods={saga.gods} considered={@considered}/>
      <Ways saga={saga} considered={edit @considered} on.flee={game.play(:flee(value))}/>
    </div>
  </div>
}
