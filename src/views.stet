// What operators are shown.
import json { Json }
import ./health { Health }
import ./names { Name }
import ./situation { Situation }

pub data ServiceSummary { name: Name, health: Health }
pub data Overview is Json { services: List<ServiceSummary> }

// Every service, with those that are down first, and then those in doubt.
pub fn overview(now: Situation) -> Overview {
  services =
    now.names_of(:service).map(name => ServiceSummary { name, health: now.health_of(name) })
  Overview { services: services.sorted_by(service => Int(service.health)) }
}
