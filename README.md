# ordered_fields
A sequence of keyed fields in which keys may repeat, such as a message's headers or a submitted form.
