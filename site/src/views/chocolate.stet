// A request as a wrapped chocolate, and the tag that's tied to it.
import icons { Icon }
import ../rules/request { Kind, Request, Resource }
import ../rules/stamp { Reason }
import ./marks { Marks }
import ./portrait { Portrait }

pub table reason_icon(reason: Reason) -> icons.Drawing {
  :safety    => icons.hard_hat
  :money     => icons.coins
  :taste     => icons.candy
  :tradition => icons.landmark
}

pub table resource_icon(resource: Resource) -> icons.Drawing {
  :vat    => icons.cooking_pot
  :van    => icons.truck
  :oven   => icons.flame
  :ladder => icons.train_track
  :yard   => icons.fence
}

// Its shape shows the kind of request, and its foil shows the best reason to say yes.
pub view Chocolate(request: Request) {
  <svg class="chocolate reason-{request.merit.name}" viewBox="0 0 80 60" aria-hidden="true">
    match request.kind {
      :grand => {
        <path class="gold" d="M29 19L26 3l8 6l6-8l6 8l8-6l-3 16z"/>
        <path class="foil" d="M14 57C12 4 68 4 66 57z"/>
        <path class="crease" d="M28 56q0-28 12-38q12 10 12 38M40 18v38"/>
        <path class="gold" d="M14.5 43q25.5 7 51 0l.5 8q-26 7-52 0z"/>
        <path class="shine" d="M22 37q2-9 8-13"/>
      }
      :chore => {
        <path class="cocoa" d="M17 57l3-33h40l3 33z"/>
        <path class="groove" d="M40 25v14M20 34h40"/>
        <path class="foil" d="M15 57l2-24l8 5l7-5l8 6l8-6l7 5l8-5l2 24z"/>
        <path class="band" d="M16 45h48l.5 7h-49z"/>
      }
      :whim => {
        <path class="foil" d="M25 42L5 29l3 9l-4 4l4 4l-3 9zM55 42l20-13l-3 9l4 4l-4 4l3 9z"/>
        <ellipse class="foil" cx="40" cy="42" rx="19" ry="15"/>
        <path class="stripe" d="M35 30q-7 11-3 22M43 30q-6 12-2 24M50 33q-3 9-1 19"/>
      }
    }
  </svg>
}

pub view ReasonChip(reason: Reason) {
  <span class="chip reason-{reason.name}"><Icon name={reason_icon(reason)}/>{reason.label}</span>
}

pub view ResourceChip(resource: Resource, is_taken: Bool) {
  <span class="resource" class.taken={is_taken}>
    <Icon name={resource_icon(resource)}/>
    if is_taken { "{resource.label} taken" } else { {resource.label} }
  </span>
}

pub view Tag(request: Request, mood: Int, acts_alone: Bool, is_contested: Bool) {
  <span class="tag" class.on-appeal={request.is_appeal}>
    <span class="from">
      <Portrait worker={request.sender} mood={mood}/>
      <b>{request.sender.first_name}</b>
      <span class="kind {request.kind.name}">{request.kind.label}</span>
    </span>
    <span class="ask">{request.ask}</span>
    <span class="arguments">
      <span class="pro"><small>"Pro "</small><ReasonChip reason={request.merit}/></span>
      <span class="con"><small>"Con "</small><ReasonChip reason={request.snag}/></span>
    </span>
    <span class="small-print">
      <span class="temper" class.headstrong={acts_alone}>
        if acts_alone { "If ignored: does it" } else { "If ignored: drops it" }
      </span>
      <Marks request={request}/>
      if request.needs is some(resource) {
        <ResourceChip resource={resource} is_taken={is_contested}/>
      }
    </span>
  </span>
}
