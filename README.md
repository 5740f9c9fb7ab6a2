# Custom Field Conversions

An HTTP service on Postgres, where each organization defines its own fields, and can change a
field's type without losing values or breaking saved views.
