/* No handler hears of a date that's begun in an empty field, but it makes the field invalid. */
.unapplied { display: none; flex-basis: 100% }
.unapplied.waiting, input:invalid + .unapplied { display: block }

/* Two fields that share a line keep it, and have their words below. */
.unapplied:has(~ input), input ~ input + .unapplied { order: 1 }

/* The look marks an invalid field with a red border alone. */
input:user-invalid { border-style: dashed }
