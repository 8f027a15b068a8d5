// How a screen refers to an incident.
import fields

pub data IncidentName { id: Int, title: Text }

pub IncidentName is fields.Fields
