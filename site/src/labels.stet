// Short labels for an agency and for a candidate's standing.
import ../../src/badges { Badge }
import ../../src/standing { Standing, Status }

pub table status_name(status: Status) -> Str {
  :introduced => "Held by an agency"
  :direct     => "Applied directly"
  :open       => "Open to anyone"
  :hired      => "Hired"
}

pub view AgencyLabel(agency: Badge) {
  <span class="dotted tint-{agency.tint}">{agency.name}</span>
}

pub view StandingLabel(standing: Standing) {
  if standing.status is :hired {
    <span class="badge success">"Hired"</span>
    if standing.agency is some(agency) { " through {agency.name}" } else { " with no fee" }
  } else if standing.agency is some(agency) {
    <AgencyLabel agency={agency}/>
  } else {
    <span class="dotted tint-0" class.hollow={standing.status is :open}>
      {status_name(standing.status)}
    </span>
  }
}
