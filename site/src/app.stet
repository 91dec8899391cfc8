import ./prologue { Prologue }

view Page() {
  <div class="page dark"><Prologue on.begin={}/></div>
}
