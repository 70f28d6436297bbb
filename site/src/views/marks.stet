import ../rules/request { Request }
import ../words/phrases { signed }

// What yesterday has done to a request: made it an appeal, or changed its worth.
pub view Marks(request: Request) {
  if request.is_appeal or request.spirits != :usual {
    <span class="marks">
      if request.is_appeal { <span class="mark appeal">"Appeal"</span> }
      if request.spirits != :usual {
        <span
          class="mark spirits {request.spirits.name}"
          role="img"
          aria-label="{signed(request.spirits.crates)} crates, in {request.spirits.name} spirits"
        >
          {signed(request.spirits.crates)}
        </span>
      }
    </span>
  }
}
