import time { Date }

// The limits catch a year that's half typed, such as 0027.
pub view DateField(label: Str, edit date: Date?, is_required: Bool = true) {
  <label>
    {label}
    <input type="date" min="1900-01-01" max="2199-12-31" required={is_required} value={edit @date}/>
  </label>
}
