/* No handler hears of a date that's begun in an empty field, but it makes the field invalid. */
.unapplied { display: none; flex-basis: 100%; order: 1 }
.unapplied.waiting, input:invalid + .unapplied { display: block }

/* The look marks an invalid field with a red border alone. */
input:user-invalid { border-style: dashed }
