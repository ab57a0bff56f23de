import ./rules/book { Kind }

// This goes wherever a kind's days or its target are shown.
pub view MadeUpNotice(kind: Kind) {
  live count = kind.made_up_count()

  if @count > 0 {
    <p class="made-up">"Includes {@count.with_noun("made-up customer")} from the example"</p>
  }
}
